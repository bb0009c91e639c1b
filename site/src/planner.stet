// The planner reserves road space minute by minute, beginning with the neighborhoods that will be
// cut off first. Departures are staggered because each minute's space runs out.
import ./network { Group, Minute, Network, PlaceId }
import ./plan { Plan }
import ./routes { Route, Signposts }
import ./rules { can_take, departure, follows_the_signs }

// Books as many as it can of those who have no plan, to leave at `from` or later.
pub fn complete(edit plan: Plan, from: Minute) {
  spec kept = old plan.groups.size
  claim plan.network == old plan.network and plan.groups.starts_with(old plan.groups)

  // Nobody is sent in the past.
  claim every group in plan.groups[kept..] { departure(group) >= from }

  // It books in the order of its list, and each neighborhood a minute at a time.
  claim is_in_order(plan.groups[kept..], routes.cut_off_minutes(plan.network))

  // A refusal would be a panic, so it only proposes what the plan accepts.
  claim never panics
  claim terminates

  cut_off = routes.cut_off_minutes(plan.network)
  signposts = Signposts(plan.network)
  homes = by_urgency(plan.network, cut_off)
  for k, home in homes {
    invariant plan.network == old plan.network and plan.groups.starts_with(old plan.groups)
    invariant is_in_order(plan.groups[kept..], cut_off)
    invariant every group in plan.groups[kept..] {
      departure(group) >= from and homes[..k].has(group.home)
    }

    spec earlier = plan.groups
    book_from(edit plan, signposts, home, from, cut_off[home])
    prove plan.groups[kept..] == earlier[kept..] + plan.groups[earlier.size..]
  }
}

spec fn is_in_order(groups: [Group], cut_off: [Minute]) -> Bool {
  every later, group in groups {
    group.home < cut_off.size and every earlier in groups[..later] {
      if earlier.home == group.home {
        departure(earlier) <= departure(group)
      } else {
        is_more_urgent(earlier.home, group.home, cut_off)
      }
    }
  }
}

// Of two that are cut off in the same minute, the one with the lower number goes first.
spec fn is_more_urgent(home: Int, other: Int, cut_off: [Minute]) -> Bool {
  cut_off[home] < cut_off[other] or (cut_off[home] == cut_off[other] and home < other)
}

// The neighborhoods, in the order in which they'll be cut off.
pub fn by_urgency(network: Network, cut_off: [Minute]) -> List<PlaceId> {
  require cut_off.size == network.places.size

  claim every id, place in network.places { result.has(id) == (place.residents > 0) }
  claim every home in result { home < network.places.size }
  claim every k, home in result {
    every earlier in result[..k] { is_more_urgent(earlier, home, cut_off) }
  }

  var homes = List<PlaceId>()
  for id, place in network.places {
    invariant every k, home in homes {
      home < id and every earlier in homes[..k] { earlier < home }
    }

    if place.residents > 0 { homes.push(id) }
  }

  homes.sorted_by(home => cut_off[home])
}

fn book_from(edit plan: Plan, signposts: Signposts, home: PlaceId, from: Minute, cut_off: Minute) {
  proved require signposts.are_for(plan.network), home < plan.network.places.size
  proved require cut_off <= plan.network.places[home].floods_at
  spec kept = old plan.groups.size
  claim plan.network == old plan.network and plan.groups.starts_with(old plan.groups)
  claim is_staggered(plan.groups[kept..], home, from, cut_off)
  claim never panics
  claim terminates

  for minute in from..cut_off {
    invariant plan.network == old plan.network and plan.groups.starts_with(old plan.groups)
    invariant is_staggered(plan.groups[kept..], home, from, minute)

    while plan.unplanned[home] > 0 and signposts.quickest(plan, home, minute) is some(route) {
      invariant plan.network == old plan.network and plan.groups.starts_with(old plan.groups)
      invariant is_staggered(plan.groups[kept..], home, from, minute + 1)
      decreases plan.unplanned[home]

      plan.book(largest_group(plan, home, route)) catch refusal {
        panic("the planner proposed a group that was refused: {refusal.name}")
      }
    }
  }
}

spec fn is_staggered(groups: [Group], home: Int, from: Int, until: Int) -> Bool {
  every k, group in groups {
    group.home == home
      and from <= departure(group) < until
      and every earlier in groups[..k] { departure(earlier) <= departure(group) }
  }
}

fn largest_group(plan: Plan, home: PlaceId, take route: Route) -> Group {
  proved require route.legs.size > 0 and route.is_free(plan, home, route.legs[0].enters)
  proved require plan.unplanned[home] > 0
    and route.legs[0].enters < plan.network.places[home].floods_at
  claim result.home == home and result.legs == old route.legs
  claim can_take(plan.network, plan.groups, result) and follows_the_signs(plan.network, result.legs)
  claim never panics

  var people = min(plan.unplanned[home], plan.free_beds(route.shelter))
  for leg in route.legs { people = min(people, plan.room_on(leg)) }
  Group { people, home, shelter: route.shelter, legs: route.legs }
}
