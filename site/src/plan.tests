import ./orders { Orders }
import ./samples { one_home, uphill, village }

test "a booking takes road space and beds, and its people have a plan" {
  var plan = Plan(village())
  plan.book(uphill(15, 4))
  expect plan.unplanned == [85, 0, 0]
  expect plan.free_beds(2) == 55
  expect uphill(1, 4).legs.map(leg => plan.room_on(leg)) == [5, 35]
  expect uphill(1, 5).legs.map(leg => plan.room_on(leg)) == [20, 50]
}

test "a lane takes its capacity in a minute, and not one more" {
  var plan = Plan(village())
  plan.book(uphill(15, 0))
  expect plan.book(uphill(6, 0)) fails Refusal.no_road_space
  plan.book(uphill(5, 0))
}

test "a group has to be across before the minute in which the lane floods" {
  var plan = Plan(village())
  plan.book(uphill(1, 6))
  expect plan.book(uphill(1, 7)) fails Refusal.floods
}

test "a group has to leave before its homes flood" {
  var network = village()
  network.places[0].homes[0].floods_at = 2
  var plan = Plan(network)
  plan.book(uphill(1, 1))
  expect plan.book(uphill(1, 2)) fails Refusal.floods
}

test "a shelter takes as many as it has beds" {
  var plan = Plan(village())
  for minute in 0..3 { plan.book(uphill(20, minute)) }
  expect plan.book(uphill(11, 3)) fails Refusal.shelter_full
  plan.book(uphill(10, 3))
}

test "nobody is booked twice" {
  var network = village()
  network.places[0].homes[0].residents = 25
  var plan = Plan(network)
  plan.book(uphill(20, 0))
  expect plan.book(uphill(6, 1)) fails Refusal.nobody_left
}

test "the inbound lane can only be used once it's reversed" {
  var network = village()
  var plan = Plan(network)
  expect plan.book(uphill(20, 0, lane: 1)) fails Refusal.wrong_way
  network.lanes[1].is_reversed = true
  plan = Plan(network)
  plan.book(uphill(20, 0, lane: 1))
  plan.book(uphill(20, 0, lane: 0))
}

test "a journey with a gap in it is refused" {
  var plan = Plan(village()), group = uphill(1, 0)
  match each("waits", "jumps", "speeds", "stops short", "no lane") {
    "waits" => group.legs[1] = uphill(1, 1).legs[1]
    "jumps" => group.legs = [group.legs[1]]
    "speeds" => group.legs[1].exits = 4
    "stops short" => group.legs = [group.legs[0]]
    else => group.legs[0].lane = 9
  }

  expect plan.book(group) fails Refusal.no_such_journey
}

test "a revised plan keeps those who have left, and frees the others' bookings" {
  var plan = Plan(village())
  for minute in [2, 0, 1] { plan.book(uphill(10 + minute, minute)) }
  revised = plan.revised(village(), 2)
  expect revised.groups == [uphill(10, 0), uphill(11, 1)]
  expect (revised.unplanned[0], revised.free_beds(2)) == (79, 49)
  expect revised.room_on(uphill(1, 2).legs[0]) == 20
}

test "a group that has left stays on its own lane, when another joins the same two places" {
  var network = village()
  network.lanes.push(network.lanes[0])
  var plan = Plan(network)
  for lane in [0, 4] { plan.book(uphill(each(5, 20), 0, lane: lane)) }
  expect plan.revised(network, 1).groups == plan.groups
}

test "a group keeps its roads when their numbers shift, and they can't be taken from under it" {
  var plan = Plan(village()), changed = village()
  plan.book(uphill(10, 0))
  _ = changed.lanes.remove(1)
  expect plan.revised(changed, 1).groups[0].legs.map(leg => leg.lane) == [0, 1]
  _ = changed.lanes.remove(1)
  expect plan.revised(changed, 1) fails Refusal.no_such_journey
}

test "a shelter can't be closed on people who are on their way to it" {
  var plan = Plan(village()), closed = village()
  plan.book(uphill(10, 3))
  closed.places[2].beds = 0
  expect plan.revised(closed, 3).groups.is_empty()
  expect plan.revised(closed, 4) fails Refusal.shelter_full
}

test "a lane that's reversed takes nobody until the oncoming traffic is off it" {
  var network = village()
  network.places[1] = one_home(10)
  network.places[0].beds = 10
  var plan = Plan(network)
  downhill = Leg { lane: 1, is_reversed: false, enters: 0, exits: 3 }
  plan.book(Group { people: 10, home: 1, shelter: 0, legs: [downhill] })

  network.lanes[1].is_reversed = true
  plan = plan.revised(network, 1)
  expect plan.book(uphill(5, 3, lane: 1)) fails Refusal.no_road_space
  plan.book(uphill(5, 4, lane: 1))
}

test "a reversal can't be taken from people who have left, but a lane can be reversed behind them" {
  var reversed = village()
  reversed.lanes[1].is_reversed = true
  var plan = Plan(reversed)
  plan.book(uphill(10, 3, lane: 1))
  expect plan.revised(village(), 3).groups.is_empty()
  expect plan.revised(village(), each(4, 100)) fails Refusal.wrong_way

  reversed.lanes[2].is_reversed = true
  behind = plan.revised(reversed, 4)
  reversed.lanes[2].is_reversed = false
  expect behind.groups == plan.groups and behind.revised(reversed, 4).groups == plan.groups
}

test "a group that's told to wait may leave in that minute, and not before" {
  var network = village()
  network.places[0].orders.wait_until = 3
  var plan = Plan(network)
  expect plan.book(uphill(1, 2)) fails Refusal.against_orders
  plan.book(uphill(1, 3))
}

test "a group that's sent to one shelter can't end at another" {
  var network = village()
  network.places[1].beds = 10
  network.places[0].orders.only_to = 1
  var plan = Plan(network)
  expect plan.book(uphill(1, 0)) fails Refusal.against_orders
  plan.book(Group { ..uphill(1, 0), shelter: 1, legs: [uphill(1, 0).legs[0]] })
}

test "those who have left drive on, whatever their neighborhood is then told" {
  var plan = Plan(village()), ordered = village()
  plan.book(uphill(10, 0))
  ordered.places[0].orders = Orders { wait_until: 5, only_to: 1 }
  expect plan.revised(ordered, 1).groups == plan.groups
}

test "a home can't be flooded sooner than someone who has already left it" {
  var plan = Plan(village()), higher = village()
  plan.book(uphill(10, 3))
  higher.places[0].homes[0].floods_at = 4
  expect plan.revised(higher, 5).groups == plan.groups
  higher.places[0].homes[0].floods_at = 3
  expect plan.revised(higher, 5) fails Refusal.floods
}
