// The planner reserves road space minute by minute, beginning with the neighborhoods that will be
// cut off first. Departures are staggered because each minute's space runs out.
import ./network { Group, Minute, Network, PlaceId, high_water }
import ./plan { Plan }
import ./routes { Route, Signposts }
import ./rules { can_take, departure, follows_its_orders, follows_the_signs, is_stuck }

part proofs/planner

// Detours get only the space that's left over, so they never take a plan from anyone.
type Round = quick_routes | detours

// Books as many as it can of those who have no plan, to leave at `from` or later. It returns the
// position in `plan.groups` at which those on detours begin.
pub fn complete(edit plan: Plan, from: Minute) -> Size {
  spec kept = old plan.groups.size
  claim plan.network == old plan.network and plan.groups.starts_with(old plan.groups)
  claim kept <= result <= plan.groups.size

  // Nobody is sent in the past, or against their orders.
  claim every group in plan.groups[kept..] { departure(group) >= from }
  claim every group in plan.groups[kept..] { follows_its_orders(plan.network, group) }

  // Each round goes in the order of the list, and takes each neighborhood a minute at a time.
  claim is_in_order(plan.groups[kept..result], routes.cut_off_minutes(plan.network))
  claim is_in_order(plan.groups[result..], routes.cut_off_minutes(plan.network))

  // Nobody is left without a plan who could still be booked, within their orders.
  claim every home in 0..plan.network.places.size {
    every minute in from..=high_water { is_stuck(plan.network, plan.groups, home, minute) }
  }

  // A refusal would be a panic, so it only proposes what the plan accepts. The search for a detour
  // recurses once for each place on the way.
  claim never panics except ["deep recursion"]
  claim terminates

  cut_off = routes.cut_off_minutes(plan.network)
  signposts = Signposts(plan.network)
  book_round(edit plan, :quick_routes, signposts, cut_off, from)
  first_detour = plan.groups.size
  book_round(edit plan, :detours, signposts, cut_off, from)
  prove every home in 0..plan.network.places.size {
    every minute in from..=high_water { is_stuck(plan.network, plan.groups, home, minute) }
  } by {
    empty_or_cut_off_is_stuck(plan, home, minute)
  }

  first_detour
}

fn book_round(
  edit plan: Plan,
  round: Round,
  signposts: Signposts,
  cut_off: [Minute],
  from: Minute,
) {
  proved require signposts.are_for(plan.network) and cut_off.size == plan.network.places.size
  spec kept = old plan.groups.size
  claim plan.network == old plan.network and plan.groups.starts_with(old plan.groups)
  claim every group in plan.groups[kept..] { departure(group) >= from }
  claim every group in plan.groups[kept..] { follows_its_orders(plan.network, group) }
  claim is_in_order(plan.groups[kept..], cut_off)
  claim if round == :detours {
    every home, place in plan.network.places {
      place.homes.is_empty() or stays_stuck(plan.network, plan.groups, home, from, cut_off[home])
    }
  }

  claim never panics except ["deep recursion"]
  claim terminates

  homes = by_urgency(plan.network, cut_off)
  for k, home in homes {
    invariant every group in plan.groups[kept..] {
      departure(group) >= from
        and follows_its_orders(plan.network, group)
        and homes[..k].has(group.home)
    }

    // A neighborhood that's had its turn has no route left, and later bookings don't give it one.
    invariant if round == :detours {
      every done in homes[..k] {
        stays_stuck(plan.network, plan.groups, done, from, cut_off[done])
      }
    }

    spec earlier = plan.groups
    book_from(edit plan, round, signposts, home, from, cut_off[home])
    prove every done in homes[..k] {
      round == :quick_routes or stays_stuck(plan.network, plan.groups, done, from, cut_off[done])
    } by {
      bookings_free_nobody(plan.network, earlier, plan.groups, done, from, cut_off[done])
    }
  }
}

spec fn is_in_order(groups: [Group], cut_off: [Minute]) -> Bool {
  every later, group in groups {
    group.home < cut_off.size and every earlier in groups[..later] {
      if earlier.home == group.home {
        departure(earlier) <= departure(group)
      } else {
        is_more_urgent(earlier.home, group.home, cut_off)
      }
    }
  }
}

// Of two that are cut off in the same minute, the one with the lower number goes first.
spec fn is_more_urgent(home: Int, other: Int, cut_off: [Minute]) -> Bool {
  cut_off[home] < cut_off[other] or (cut_off[home] == cut_off[other] and home < other)
}

// The neighborhoods, in the order in which they'll be cut off.
pub fn by_urgency(network: Network, cut_off: [Minute]) -> List<PlaceId> {
  require cut_off.size == network.places.size

  claim every id, place in network.places { result.has(id) == not place.homes.is_empty() }
  claim every home in result { home < network.places.size }
  claim every k, home in result {
    every earlier in result[..k] { is_more_urgent(earlier, home, cut_off) }
  }

  var homes = List<PlaceId>()
  for id, place in network.places {
    invariant every k, home in homes {
      home < id and every earlier in homes[..k] { earlier < home }
    }

    if not place.homes.is_empty() { homes.push(id) }
  }

  homes.sorted_by(home => cut_off[home])
}

fn book_from(
  edit plan: Plan,
  round: Round,
  signposts: Signposts,
  home: PlaceId,
  from: Minute,
  cut_off: Minute,
) {
  proved require signposts.are_for(plan.network), home < plan.network.places.size
  spec kept = old plan.groups.size
  claim plan.network == old plan.network and plan.groups.starts_with(old plan.groups)
  claim is_staggered(plan.groups[kept..], home, from, cut_off)
  claim every group in plan.groups[kept..] { follows_its_orders(plan.network, group) }
  claim if round == :detours { stays_stuck(plan.network, plan.groups, home, from, cut_off) }
  claim never panics except ["deep recursion"]
  claim terminates

  for minute in from..cut_off {
    invariant plan.network == old plan.network and plan.groups.starts_with(old plan.groups)
    invariant is_staggered(plan.groups[kept..], home, from, minute)
    invariant every group in plan.groups[kept..] { follows_its_orders(plan.network, group) }
    invariant if round == :detours { stays_stuck(plan.network, plan.groups, home, from, minute) }

    spec earlier = plan.groups
    while next_group(plan, round, signposts, home, minute) is some(group) {
      invariant plan.network == old plan.network and plan.groups.starts_with(earlier)
      invariant is_staggered(plan.groups[kept..], home, from, minute + 1)
      invariant every booked in plan.groups[kept..] { follows_its_orders(plan.network, booked) }
      decreases plan.unplanned[home]

      plan.book(group) catch refusal {
        panic("the planner proposed a group that was refused: {refusal.name}")
      }
    }

    proof bookings_free_nobody(plan.network, earlier, plan.groups, home, from, minute)
  }
}

fn next_group(
  plan: Plan,
  round: Round,
  signposts: Signposts,
  home: PlaceId,
  minute: Minute,
) -> Group? {
  proved require signposts.are_for(plan.network), home < plan.network.places.size
  claim if result is some(group) {
    group.home == home
      and departure(group) == minute
      and can_take(plan.network, plan.groups, group)
      and follows_the_signs(plan.network, group.legs)
      and follows_its_orders(plan.network, group)
  } else {
    round == :quick_routes or is_stuck(plan.network, plan.groups, home, minute)
  }

  orders = plan.network.places[home].orders
  if not orders.may_leave_in(minute) { return none }
  if plan.able_to_leave(home, minute) == 0 or not plan.has_free_beds(orders) { return none }
  route = try match round {
    :quick_routes => signposts.quickest(plan, home, minute)
    :detours => signposts.detour(plan, home, minute)
  }

  largest_group(plan, home, route)
}

fn largest_group(plan: Plan, home: PlaceId, take route: Route) -> Group {
  proved require route.legs.size > 0 and route.is_free(plan, home, route.legs[0].enters)
  proved require plan.able_to_leave(home, route.legs[0].enters) > 0
  claim result.home == home
    and result.legs == old route.legs
    and result.shelter == old route.shelter
  claim can_take(plan.network, plan.groups, result) and follows_the_signs(plan.network, result.legs)
  claim never panics

  var people = min(plan.able_to_leave(home, route.legs[0].enters), plan.free_beds(route.shelter))
  for leg in route.legs { people = min(people, plan.room_on(leg)) }
  Group { people, home, shelter: route.shelter, legs: route.legs }
}
