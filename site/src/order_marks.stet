// The marks that a neighborhood's name has on the board and the map, one for each of its orders.
import icons { Icon }
import ./network { PlaceId }
import ./playhead { time_of_day }
import ./session

pub view OrderMarks(home: PlaceId) {
  live orders = session.drill.works.orders[home]

  if @orders.wait_until is some(until) {
    <Mark icon={icons.clock} words="Waits until {time_of_day(until)}"/>
  }
  if @orders.only_to is some(shelter) {
    <Mark icon={icons.flag} words="Goes only to {session.drill.island.sites[shelter].name}"/>
  }
}

view Mark(icon: icons.Drawing, words: Str) {
  <span class="order-mark" role="img" aria-label={words} data-tip={words}><Icon name={icon}/></span>
}
