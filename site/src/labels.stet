// The names on the map, with each shelter's beds, and each neighborhood's orders and people with no
// plan.
import shading { Vec2, vec2 }
import ./census
import ./clock
import ./drill { Drill }
import ./homes { Neighborhood }
import ./layout
import ./name_tags { Patch, Tag }
import ./order_marks { OrderMarks }
import ./session
import ./site_art
import ./stage

pub view Labels() {
  // On a small map the names would cover the island, so most of them wait for a closer look.
  if stage.viewport.scale() < 4.5 { <FewLabels/> } else { <AllLabels/> }
}

view AllLabels() {
  <ul class="labels" aria-label="Places">
    for id, site in session.drill.island.sites key id {
      if site.kind == :junction { continue }
      <Label
        place={id}
        at={stage.viewport.to_screen(anchor(session.drill, id))}
        is_flush_left={goes_east(id)}
      >
        if site.kind == :hilltop {
          <Beds hilltop={id}/>
        } else {
          <OrderMarks home={id}/> <Stranded home={id}/>
        }
      </Label>
    }
  </ul>
}

// The neighborhoods that are ringed, have orders, or have their sheet open.
view FewLabels() {
  live named = session.drill.island.neighborhoods.filter(one => {
    session.drill.plan.unplanned[one.place] > 0
      or not session.drill.works.orders[one.place].is_empty()
      or session.sheet_home == one.place
  })

  live hilltops = session.drill.island.sites
    .filter(site => site.kind == :hilltop)
    .map(site => Patch.around(stage.viewport.to_screen(site.at), vec2(16, 16)))
  live patches = name_tags.arrange(@named.map(one => tag_of(one)), @hilltops, stage.viewport.size)

  <ul class="labels crowded" aria-label="Places">
    for k, one in @named key one.place {
      patch = @patches[k]
      <Label place={one.place} at={vec2((patch.low.x + patch.high.x) / 2, patch.low.y)}>
        <OrderMarks home={one.place}/>
      </Label>
    }
  </ul>
}

// The width is a guess that leaves a little to spare, since nothing is measured.
fn tag_of(neighborhood: Neighborhood) -> Tag {
  (site, orders) =
    (session.drill.island.sites[neighborhood.place], session.drill.works.orders[neighborhood.place])
  var (low, high) = (site.at, site.at)
  for home in neighborhood.homes { (low, high) = (low.min(home.at), high.max(home.at)) }
  marks = [orders.wait_until, orders.only_to].count(order => order is not none)
  Tag {
    homes: Patch {
      low: stage.viewport.to_screen(low - 0.9),
      high: stage.viewport.to_screen(high + 0.9),
    },
    width: F32(site.name.size * 6 + marks * 13 + 10),
    goes_east: goes_east(neighborhood.place),
  }
}

fn goes_east(place: Size) -> Bool {
  session.chart.puts_name_east(session.drill.island.sites[place].name)
}

// `at` is the middle of its top edge on the screen, or else its top left corner.
view Label(place: Size, at: Vec2, is_flush_left: Bool = false, children: view()) {
  live site = session.drill.island.sites[place]

  <li
    class={@site.kind.name}
    class.flush-left={is_flush_left}
    class.ringed={session.drill.plan.unplanned[place] > 0}
    class.picked-out={session.sheet_home == place}
    style.left="{F64(at.x).round()}px"
    style.top="{F64(at.y).round()}px"
  >
    <b>{@site.name}</b>
    children()
  </li>
}

// A label hangs under the lanterns that its shelter would have if it were full, or under or
// beside its neighborhood's homes so as not to hide any.
fn anchor(drill: Drill, place: Size) -> Vec2 {
  (site, beds) = (drill.island.sites[place], drill.plan.network.places[place].beds)
  neighborhood = drill.island.neighborhoods.first_where(one => one.place == place)
    else return site.at + vec2(0, site_art.camp_radius(F32(beds)) + 0.3)
  var southeast = site.at
  for home in neighborhood.homes { southeast = southeast.max(home.at) }
  if goes_east(place) {
    vec2(southeast.x + 0.9, site.at.y)
  } else {
    vec2(site.at.x, southeast.y + 0.9)
  }
}

view Beds(hilltop: Size) {
  live beds = session.drill.plan.network.places[hilltop].beds
  live inside = census.sheltered_at(session.drill.plan, hilltop, clock.minute)

  if @beds > 0 {
    <small class="open">"{@inside.with_commas()} / {@beds.with_commas()}"</small>
  } else {
    <small>"{layout.opened_beds.with_commas()} beds, closed"</small>
  }
}

view Stranded(home: Size) {
  live people = session.drill.plan.unplanned[home]

  if @people > 0 { <small class="stranded">{@people.with_commas()}</small> }
}
