// The planner reserves road space minute by minute, beginning with the neighborhoods that will be
// cut off first. Departures are staggered because each minute's space runs out.
import ./network { Group, Minute, Network, PlaceId }
import ./plan { Plan }
import ./routes { Route, Signposts }

// Books as many as it can of those who have no plan, to leave at `from` or later.
pub fn complete(edit plan: Plan, from: Minute) {
  cut_off = routes.cut_off_minutes(plan.network)
  signposts = Signposts(plan.network)
  for home in by_urgency(plan.network, cut_off) {
    for minute in from..cut_off[home] {
      while plan.unplanned[home] > 0 and signposts.quickest(plan, home, minute) is some(route) {
        plan.book(largest_group(plan, home, route)) catch refusal {
          panic("the planner proposed a group that was refused: {refusal.name}")
        }
      }
    }
  }
}

// The neighborhoods, in the order in which they'll be cut off.
pub fn by_urgency(network: Network, cut_off: [Minute]) -> List<PlaceId> {
  claim every id, place in network.places { place.residents == 0 or result.has(id) }
  claim every k in 1..result.size { cut_off[result[k - 1]] <= cut_off[result[k]] }

  var homes = List<PlaceId>()
  for id, place in network.places {
    if place.residents > 0 { homes.push(id) }
  }

  homes.sorted_by(home => cut_off[home])
}

fn largest_group(plan: Plan, home: PlaceId, take route: Route) -> Group {
  var people = min(plan.unplanned[home], plan.free_beds(route.shelter))
  for leg in route.legs { people = min(people, plan.room_on(leg)) }
  Group { people, home, shelter: route.shelter, legs: route.legs }
}
