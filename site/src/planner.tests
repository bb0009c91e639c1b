import ./network { Lane, Place }
import ./samples { uphill, village }

fn planned(take network: Network, from: Minute = 0) -> Plan {
  var plan = Plan(network)
  complete(edit plan, from)
  plan
}

test "departures are staggered to fit the road, until the shelter is full" {
  expect planned(village()).groups == [uphill(20, 0), uphill(20, 1), uphill(20, 2), uphill(10, 3)]
}

test "a late start leaves only the minutes before the road is cut" {
  expect routes.cut_off_minutes(village())[0] == 7
  expect planned(village(), from: 5).groups == [uphill(20, 5), uphill(20, 6)]
}

test "reversing the inbound lane doubles the flow" {
  var network = village()
  network.lanes[1].is_reversed = true
  expect planned(network, from: 6).groups == [uphill(20, 6), uphill(20, 6, lane: 1)]
}

test "the neighborhood that's cut off first gets the last beds" {
  var network = village()
  floods_at = each(9, 11)
  network.places.push(Place { residents: 100 })
  network.lanes.push(Lane { start: 3, end: 1, minutes: 3, capacity: 20, floods_at })
  expect planned(network).unplanned
    == (if floods_at == 9 { [100, 0, 0, 30] } else { [30, 0, 0, 100] })
}

test "when the nearest shelter is full, groups drive on to the next" {
  var network = village()
  network.places.push(Place { beds: 500 })
  network.lanes.push(Lane { start: 2, end: 3, minutes: 4, capacity: 50, floods_at: 180 })
  expect planned(network).beds_taken == [0, 0, 70, 30]
}

type Spot = Int where 0 <= it < 6
type Few = Int where 0 <= it <= 40

data Link {
  start: Spot,
  end: Spot,
  minutes: Few,
  capacity: Few,
  floods_at: Minute,
  is_reversed: Bool,
}

fn network_of(places: [(Few, Few, Minute); 6], links: [Link]) -> Network {
  Network {
    places: places.map(((residents, beds, floods_at)) => Place {
      residents: residents * 9,
      beds: beds * 9,
      floods_at,
    }),
    lanes: links.map(link => Lane {
      start: link.start,
      end: link.end,
      minutes: link.minutes + 1,
      capacity: link.capacity,
      floods_at: link.floods_at,
      is_reversed: link.is_reversed,
    }),
  }
}

// A refusal would be a panic, so this also shows that the planner only proposes what's allowed.
test "on any network, nobody is left who could have driven straight to a free bed" (
  places: [(Few, Few, Minute); 6],
  links: List<Link>,
  from: Minute,
) {
  var plan = planned(network_of(places, links), from)
  expect plan.groups.all(group => group.leaves_at() >= from)
  for id, lane in copy plan.network.lanes {
    (home, shelter) = (lane.entrance(lane.is_reversed), lane.exit(lane.is_reversed))
    if home == shelter { continue }
    for enters in from..network.high_water - lane.minutes {
      leg = network.Leg {
        lane: id,
        is_reversed: lane.is_reversed,
        enters,
        exits: enters + lane.minutes,
      }

      expect plan.book(Group { people: 1, home, shelter, legs: [leg] }) fails _
    }
  }
}
