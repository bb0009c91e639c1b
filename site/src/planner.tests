import ./atlas { Chart }
import ./drill { Drill }
import ./island { Island }
import ./network { Lane, Leg, Place }
import ./samples { uphill, village }

fn planned(take network: Network, from: Minute = 0) -> Plan {
  var plan = Plan(network)
  _ = complete(edit plan, from)
  plan
}

test "departures are staggered to fit the road, until the shelter is full" {
  expect planned(village()).groups == [uphill(20, 0), uphill(20, 1), uphill(20, 2), uphill(10, 3)]
}

test "a late start leaves only the minutes before the road is cut" {
  expect routes.cut_off_minutes(village())[0] == 7
  expect planned(village(), from: 5).groups == [uphill(20, 5), uphill(20, 6)]
}

test "reversing the inbound lane doubles the flow" {
  var network = village()
  network.lanes[1].is_reversed = true
  expect planned(network, from: 6).groups == [uphill(20, 6), uphill(20, 6, lane: 1)]
}

test "the neighborhood that's cut off first gets the last beds" {
  var network = village()
  floods_at = each(9, 11)
  network.places.push(Place { residents: 100 })
  network.lanes.push(Lane { start: 3, end: 1, minutes: 3, capacity: 20, floods_at })
  expect planned(network).unplanned
    == (if floods_at == 9 { [100, 0, 0, 30] } else { [30, 0, 0, 100] })
}

test "when the nearest shelter is full, groups drive on to the next" {
  var network = village()
  network.places.push(Place { beds: 500 })
  network.lanes.push(Lane { start: 2, end: 3, minutes: 4, capacity: 50, floods_at: 180 })
  expect planned(network).beds_taken == [0, 0, 70, 30]
}

type Spot = Int where 0 <= it < 6
type Few = Int where 0 <= it <= 40

data Link {
  start: Spot,
  end: Spot,
  minutes: Few,
  capacity: Few,
  floods_at: Minute,
  is_reversed: Bool,
}

fn network_of(places: [(Few, Few, Minute); 6], links: [Link]) -> Network {
  Network {
    places: places.map(((residents, beds, floods_at)) => Place {
      residents: residents * 9,
      beds: beds * 9,
      floods_at,
    }),
    lanes: links.map(link => Lane {
      start: link.start,
      end: link.end,
      minutes: link.minutes + 1,
      capacity: link.capacity,
      floods_at: link.floods_at,
      is_reversed: link.is_reversed,
    }),
  }
}

// Tries every route that passes no place twice, and lets the plan say whether it has room.
fn can_book_onward(
  edit plan: Plan,
  home: PlaceId,
  minute: Int,
  legs: [Leg],
  passed: [PlaceId],
) -> Bool {
  for id, lane in copy plan.network.lanes {
    (start, end) = if lane.is_reversed { (lane.end, lane.start) } else { (lane.start, lane.end) }
    exits = minute + lane.minutes
    if start != passed[passed.size - 1] or passed.has(end) or exits >= lane.floods_at { continue }
    leg = Leg { lane: id, is_reversed: lane.is_reversed, enters: minute, exits }
    if plan.room_on(leg) == 0 { continue }
    if is_booked(edit plan, Group { people: 1, home, shelter: end, legs: legs + [leg] })
        or can_book_onward(edit plan, home, exits, legs + [leg], passed + [end]) {
      return true
    }
  }

  false
}

fn is_booked(edit plan: Plan, take group: Group) -> Bool {
  plan.book(group) catch _ { return false }
  true
}

fn expect_no_route_is_missed(take plan: Plan, from: Minute) {
  for home in 0..plan.network.places.size {
    if plan.unplanned[home] == 0 { continue }
    for minute in from..network.high_water {
      expect not can_book_onward(edit plan, home, minute, [], [home])
    }
  }
}

test "on any network, nobody is left who could have driven to a free bed" (
  places: [(Few, Few, Minute); 6],
  links: List<Link>,
  from: Minute,
) {
  plan = planned(network_of(places, links), from)
  expect plan.groups.all(group => group.leaves_at() >= from)
  expect_no_route_is_missed(plan, from)
}

test "on each island, nobody is left who could have driven to a free bed" {
  drill = Drill(Island(Chart.all[each(0..Chart.all.size)].seed))
  expect_no_route_is_missed(drill.plan, 0)
  expect_no_route_is_missed(drill.toggled(:shelter(each(1, 2, 4, 5)), 12).plan, 12)
}

test "a group takes the slow way to a junction, if the road on is full for those who take the quick one" {
  var network = village()
  network.places[0].floods_at = 1
  network.lanes[2].capacity = 20
  network.lanes.push(Lane { start: 0, end: 1, minutes: 4, capacity: 20, floods_at: 10 })
  network.lanes[0].capacity = 25
  expect planned(network).groups
      .map(group => (group.people, group.legs[0].lane, group.arrives_at()))
    == [(20, 0, 5), (20, 4, 6)]
}
