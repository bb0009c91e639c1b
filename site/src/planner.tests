import random
import ./doorsteps
import ./drill { Drill }
import ./island { Island }
import ./network { Lane, Leg, Place }
import ./orders { Orders }
import ./samples {
  Few, Homes, drill_on, dwellings, each_chart, each_seed, one_home, random_orders, raven_law,
  spare_hilltops, uphill, village,
}
import ./tide { Sea }

fn planned(take network: Network, from: Minute = 0) -> Plan {
  var plan = Plan(network)
  _ = complete(edit plan, from)
  plan
}

test "departures are staggered to fit the road, until the shelter is full" {
  expect planned(village()).groups == [uphill(20, 0), uphill(20, 1), uphill(20, 2), uphill(10, 3)]
}

test "a late start leaves only the minutes before the road is cut" {
  expect routes.cut_off_minutes(village())[0] == 7
  expect planned(village(), from: 5).groups == [uphill(20, 5), uphill(20, 6)]
}

test "reversing the inbound lane doubles the flow" {
  var network = village()
  network.lanes[1].is_reversed = true
  expect planned(network, from: 6).groups == [uphill(20, 6), uphill(20, 6, lane: 1)]
}

test "the neighborhood that's cut off first gets the last beds" {
  var network = village()
  floods_at = each(9, 11)
  network.places.push(one_home(100))
  network.lanes.push(Lane { start: 3, end: 1, minutes: 3, capacity: 20, floods_at })
  expect planned(network).unplanned
    == (if floods_at == 9 { [100, 0, 0, 30] } else { [30, 0, 0, 100] })
}

test "when the nearest shelter is full, groups drive on to the next" {
  var network = village()
  network.places.push(Place { beds: 500 })
  network.lanes.push(Lane { start: 2, end: 3, minutes: 4, capacity: 50, floods_at: 180 })
  expect planned(network).beds_taken == [0, 0, 70, 30]
}

test "a neighborhood that waits leaves from that minute, and its beds go to another" {
  var network = village()
  network.places.push(one_home(100))
  network.lanes.push(Lane { start: 3, end: 1, minutes: 3, capacity: 20, floods_at: 11 })
  network.places[0].orders.wait_until = 5
  plan = planned(network)
  expect plan.groups[..2] == [uphill(20, 5), uphill(20, 6)]
  expect plan.unplanned == [60, 0, 0, 70]
}

test "those who are sent to one shelter drive past another, and stay at home once theirs is full" {
  var network = village()
  network.places.push(Place { beds: 30 })
  network.lanes.push(Lane { start: 2, end: 3, minutes: 4, capacity: 50, floods_at: 180 })
  network.places[0].orders.only_to = 3
  plan = planned(network)
  expect (plan.beds_taken, plan.unplanned[0]) == ([0, 0, 0, 30], 70)
}

type Spot = Int where 0 <= it < 6

data Link {
  start: Spot,
  end: Spot,
  minutes: Few,
  capacity: Few,
  floods_at: Minute,
  is_reversed: Bool,
}

// A place, the minute that it waits until, and the only place that it may go to.
type Told = List<(Spot, Few?, Spot?)> where it.size <= 4

fn network_of(places: [(Homes, Few); 6], links: [Link], told: Told) -> Network {
  var network = Network {
    places: places.map(((homes, beds)) => Place { homes: dwellings(homes), beds: beds * 9 }),
    lanes: links.map(link => Lane {
      start: link.start,
      end: link.end,
      minutes: link.minutes + 1,
      capacity: link.capacity,
      floods_at: link.floods_at,
      is_reversed: link.is_reversed,
    }),
  }

  for (home, until, shelter) in told {
    network.places[home].orders = Orders { wait_until: until, only_to: shelter }
  }

  network
}

// Tries every route that passes no place twice, and lets the plan say whether it has room.
fn can_book_onward(
  edit plan: Plan,
  home: PlaceId,
  minute: Int,
  legs: [Leg],
  passed: [PlaceId],
) -> Bool {
  for id, lane in copy plan.network.lanes {
    (start, end) = if lane.is_reversed { (lane.end, lane.start) } else { (lane.start, lane.end) }
    exits = minute + lane.minutes
    if start != passed[passed.size - 1] or passed.has(end) or exits >= lane.floods_at { continue }
    leg = Leg { lane: id, is_reversed: lane.is_reversed, enters: minute, exits }
    if plan.room_on(leg) == 0 { continue }
    if is_booked(edit plan, Group { people: 1, home, shelter: end, legs: legs + [leg] })
        or can_book_onward(edit plan, home, exits, legs + [leg], passed + [end]) {
      return true
    }
  }

  false
}

fn is_booked(edit plan: Plan, take group: Group) -> Bool {
  plan.book(group) catch _ { return false }
  true
}

fn expect_no_route_is_missed(take plan: Plan, from: Minute) {
  for home in 0..plan.network.places.size {
    if plan.unplanned[home] == 0 { continue }
    for minute in from..network.high_water {
      expect not can_book_onward(edit plan, home, minute, [], [home])
    }
  }
}

test "on any network, nobody is left who could have driven to a free bed" (
  places: [(Homes, Few); 6],
  links: List<Link>,
  from: Minute,
  told: Told,
) {
  plan = planned(network_of(places, links, each([], told)), from)
  expect plan.groups.all(group => group.leaves_at() >= from)
  expect_no_route_is_missed(plan, from)
}

test "on each island, nobody is left who could have driven to a free bed" {
  drill = drill_on(each_chart())
  expect_no_route_is_missed(drill.plan, 0)
  expect_no_route_is_missed(
    drill.toggled(:shelter(spare_hilltops[each(0..spare_hilltops.size)]), 12).plan,
    12,
  )
}

test "a group takes the slow way to a junction, if the road on is full for those who take the quick one" {
  var network = village()
  network.places[0].homes[0].floods_at = 1
  network.lanes[2].capacity = 20
  network.lanes.push(Lane { start: 0, end: 1, minutes: 4, capacity: 20, floods_at: 10 })
  network.lanes[0].capacity = 25
  expect planned(network).groups
      .map(group => (group.people, group.legs[0].lane, group.arrives_at()))
    == [(20, 0, 5), (20, 4, 6)]
}

// A slow model of the quick search. It spreads out from the home a minute at a time, and gives the
// minute in which it first gets to a free bed, within the home's orders.
fn soonest_arrival(plan: Plan, home: PlaceId, leaves_at: Minute) -> Int? {
  orders = plan.network.places[home].orders
  if orders.wait_until is some(until) and leaves_at < until { return none }
  var reached = List.filled(plan.network.places.size, 999)
  reached[home] = leaves_at
  for minute in leaves_at..network.high_water {
    if not reached.has(minute) { continue }
    if any id, at in reached {
      at == minute
        and id != home
        and plan.free_beds(id) > 0
        and (orders.only_to is none or orders.only_to == id)
    } {
      return minute
    }

    for id, lane in plan.network.lanes {
      (start, end) = if lane.is_reversed { (lane.end, lane.start) } else { (lane.start, lane.end) }
      exits = minute + lane.minutes
      if reached[start] != minute or exits >= lane.floods_at { continue }
      if plan.room_on(Leg { lane: id, is_reversed: lane.is_reversed, enters: minute, exits }) > 0 {
        reached[end] = min(reached[end], exits)
      }
    }
  }

  none
}

fn can_spare_one(plan: Plan, home: PlaceId, minute: Minute) -> Bool {
  leaving = doorsteps.leaving_by_minute(plan.groups, home)
  doorsteps.can_spare(plan.network.places[home].homes, leaving, 1, minute)
}

// Books the planner's groups again, and expects each of the first round's just when the model has a
// route for the most urgent neighborhood. Routes can tie, so it only compares when they arrive.
fn expect_the_urgent_go_first(take network: Network, from: Minute) {
  var plan = Plan(network), replay = Plan(network)
  first_detour = complete(edit plan, from)
  cut_off = routes.cut_off_minutes(network)
  for home in List.filled_by(cut_off.size, id => id).sorted_by(id => cut_off[id]) {
    for minute in from..high_water {
      while replay.unplanned[home] > 0
          and soonest_arrival(replay, home, minute) is some(arrival)
          and can_spare_one(replay, home, minute) {
        expect replay.groups.size < first_detour
        group = plan.groups[replay.groups.size]
        expect (group.home, group.leaves_at(), group.arrives_at()) == (home, minute, arrival)
        expect not is_booked(edit replay, Group { ..group, people: group.people + 1 })
        replay.book(group)
      }
    }
  }

  expect replay.groups.size == first_detour
  for group in plan.groups {
    passed = [group.home] + group.legs.map(leg => network.exit_of(leg))
    expect Set.of(passed).size == passed.size
  }
}

test "on any network, the most urgent are given the quickest routes, and none doubles back" (
  places: [(Homes, Few); 6],
  links: List<Link>,
  from: Minute,
  told: Told,
) {
  expect_the_urgent_go_first(network_of(places, links, each([], told)), from)
}

test "on each island, the most urgent are given the quickest routes, and none doubles back" {
  drill = drill_on(each_chart())
  expect_the_urgent_go_first(drill.toggled(drill.work_on_road(20), 0).plan.network, each(0, 25))
}

test "on each island, with orders, the most urgent go first and nobody is left who could have gone" {
  set_time_limit(2m)
  var drill = drill_on(each_chart()).toggled(:shelter(raven_law), 0)
  var rng = random.new(each(1, 2))
  for _ in 0..8 {
    (home, orders) = random_orders(drill, edit rng)
    drill = drill.ordered(home, orders, 0)
  }

  expect_the_urgent_go_first(drill.plan.network, 0)
  expect_no_route_is_missed(drill.plan, 0)
}

// This goes by the heights that are drawn, and not by the flood times that the plan was given.
test "on any island, everyone leaves a dry home, and nobody in one is left while a route is free" {
  set_time_limit(2m)
  sea = each(Sea.usual, Sea.surge)
  var drill = Drill(Island(each_seed())).with_sea(sea, 0)
  if each(false, true) { drill = drill.toggled(:shelter(raven_law), 45) }
  for neighborhood in drill.island.neighborhoods {
    homes = doorsteps.homes_of(neighborhood, sea: sea)
    leaving = doorsteps.leaving_by_minute(drill.plan.groups, neighborhood.place)
    expect doorsteps.move_out(homes, leaving) is not none
    for minute in drill.revised_at..network.high_water {
      if soonest_arrival(drill.plan, neighborhood.place, minute) is none { continue }
      expect not doorsteps.can_spare(homes, leaving, 1, minute)
    }
  }
}
