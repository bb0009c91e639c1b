// Why the cut-off times are exact, and why a route that's found can be booked.
part of routes

// ## Cut-off times

// Anyone who sets out before these times can get away, and a shelter that they may go to is never
// cut off.
spec fn is_never_late(network: Network, only_to: Int?, cut_off: [Minute]) -> Bool {
  cut_off.size == network.places.size and every id, place in network.places {
    (place.beds == 0 or not is_allowed(only_to, id) or cut_off[id] == high_water)
      and every minute in 0..cut_off[id] { can_escape(network, only_to, id, minute) }
  }
}

spec fn allows_for(cut_off: [Minute], lane: Lane) -> Bool {
  cut_off[entrance(lane)] >= min(lane.floods_at, cut_off[exit(lane)]) - lane.minutes
}

proof fn is_never_early(
  network: Network,
  only_to: Int?,
  cut_off: [Minute],
  place: Int,
  minute: Int,
) {
  require is_never_late(network, only_to, cut_off), 0 <= place < cut_off.size
  require every lane in network.lanes { allows_for(cut_off, lane) }
  decreases max(high_water - minute, 0)

  claim if can_escape(network, only_to, place, minute) { minute < cut_off[place] }

  if minute < high_water {
    prove every lane in network.lanes {
      if can_escape(network, only_to, exit(lane), minute + lane.minutes) {
        minute + lane.minutes < cut_off[exit(lane)]
      }
    } by {
      is_never_early(network, only_to, cut_off, exit(lane), minute + lane.minutes)
    }
  }
}

proof fn bookable_groups_escape(network: Network, groups: [Group], group: Group, k: Int) {
  require can_take(network, groups, group),
    follows_the_signs(network, group.legs),
    follows_its_orders(network, group)
  require 0 <= k < group.legs.size
  decreases group.legs.size - k

  spec only_to = network.places[group.home].orders.only_to
  claim can_escape(network, only_to, start_of(network, group.legs[k]), group.legs[k].enters)

  if k + 1 < group.legs.size { bookable_groups_escape(network, groups, group, k + 1) }
  spec lane = network.lanes[group.legs[k].lane]
  prove can_escape(network, only_to, exit(lane), group.legs[k].enters + lane.minutes)
}

// ## The search for a route

spec fn minute_of(reached_by: Leg?) -> Int {
  if reached_by is some(leg) { leg.exits } else { high_water + 1 }
}

// The earliest that the search has got to a place, which is after high water if it hasn't.
spec fn time_at(reached_by: [Leg?], home: Int, leaves_at: Int, place: Int) -> Int {
  if place == home { leaves_at } else { minute_of(reached_by[place]) }
}

// Each place was reached by an open leg, which began as its own start was reached, and by `now`.
spec fn is_tree(plan: Plan, reached_by: [Leg?], home: Int, leaves_at: Int, now: Int) -> Bool {
  reached_by.size == plan.network.places.size
    and 0 <= home < reached_by.size
    and reached_by[home] is none
    and every place, entry in reached_by {
      if entry is some(leg) {
        is_open(plan.network, plan.groups, leg)
          and end_of(plan.network, leg) == place
          and leg.enters == time_at(reached_by, home, leaves_at, start_of(plan.network, leg))
          and leaves_at <= leg.enters <= now
      }
    }
}

// Nothing that's waiting is before `now`, so a place that has been left is never reached sooner.
spec fn is_frontier(
  waiting: [Arrival],
  reached_by: [Leg?],
  home: Int,
  leaves_at: Int,
  now: Int,
) -> Bool {
  leaves_at <= now and every arrival in waiting {
    arrival.place < reached_by.size
      and arrival.minute >= max(now, time_at(reached_by, home, leaves_at, arrival.place))
      and (arrival.place != home or arrival.minute == leaves_at)
  }
}

// ## The search for a detour

spec fn is_passable(network: Network, groups: [Group], id: Int, minute: Int) -> Bool {
  minute + network.lanes[id].minutes < network.lanes[id].floods_at
    and has_room(network, groups, id, minute)
}

// Whether open lanes lead from this place to a free bed that's allowed, without coming back to it
// or to `passed`.
spec fn leads_on(
  network: Network,
  groups: [Group],
  only_to: Int?,
  place: PlaceId,
  minute: Int,
  passed: [PlaceId],
) -> Bool {
  decreases (max(high_water - minute, 0), 1)

  any id, lane in network.lanes {
    entrance(lane) == place and is_way_on(network, groups, only_to, id, minute, passed + [place])
  }
}

spec fn is_way_on(
  network: Network,
  groups: [Group],
  only_to: Int?,
  id: Int,
  minute: Int,
  passed: [PlaceId],
) -> Bool {
  decreases (max(high_water - minute, 0), 0)

  if id < 0 or id >= network.lanes.size or not is_passable(network, groups, id, minute) {
    return false
  }

  lane = network.lanes[id]
  next = if lane.is_reversed { lane.start } else { lane.end }
  not passed.has(next)
    and ((bound_for(groups, next) < network.places[next].beds and is_allowed(only_to, next))
      or leads_on(network, groups, only_to, next, minute + lane.minutes, passed))
}

proof fn dead_ends_are_stuck(network: Network, groups: [Group], home: PlaceId, minute: Int) {
  require home < network.places.size

  spec only_to = network.places[home].orders.only_to
  claim leads_on(network, groups, only_to, home, minute, [])
    or is_stuck(network, groups, home, minute)

  prove every group: Group {
    if group.home == home
        and departure(group) == minute
        and can_take(network, groups, group)
        and follows_the_signs(network, group.legs)
        and follows_its_orders(network, group)
        and never_doubles_back(network, group.legs) {
      leads_on(network, groups, only_to, home, minute, [])
    }
  } by {
    bookable_groups_lead_on(network, groups, group, 0, home, [])
  }
}

proof fn bookable_groups_lead_on(
  network: Network,
  groups: [Group],
  group: Group,
  k: Int,
  place: PlaceId,
  passed: [PlaceId],
) {
  require can_take(network, groups, group),
    follows_the_signs(network, group.legs),
    follows_its_orders(network, group),
    never_doubles_back(network, group.legs)
  require 0 <= k < group.legs.size, place == start_of(network, group.legs[k])
  require passed.size == k and every j in 0..k { passed[j] == start_of(network, group.legs[j]) }
  decreases group.legs.size - k

  spec only_to = network.places[group.home].orders.only_to
  claim leads_on(network, groups, only_to, place, group.legs[k].enters, passed)

  spec leg = group.legs[k]
  if k + 1 < group.legs.size {
    bookable_groups_lead_on(network, groups, group, k + 1, end_of(network, leg), passed + [place])
  }

  prove is_way_on(network, groups, only_to, leg.lane, leg.enters, passed + [place])
}
