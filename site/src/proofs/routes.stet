// Why the cut-off times are exact, and why a route that's found can be booked.
part of routes

// ## Cut-off times

// Anyone who sets out before these times can get away, and a shelter is never cut off.
spec fn is_never_late(network: Network, cut_off: [Minute]) -> Bool {
  cut_off.size == network.places.size and every id, place in network.places {
    (place.beds == 0 or cut_off[id] == high_water)
      and every minute in 0..cut_off[id] { can_escape(network, id, minute) }
  }
}

spec fn allows_for(cut_off: [Minute], lane: Lane) -> Bool {
  cut_off[entrance(lane)] >= min(lane.floods_at, cut_off[exit(lane)]) - lane.minutes
}

proof fn is_never_early(network: Network, cut_off: [Minute], place: Int, minute: Int) {
  require is_never_late(network, cut_off), 0 <= place < cut_off.size
  require every lane in network.lanes { allows_for(cut_off, lane) }
  decreases max(high_water - minute, 0)

  claim if can_escape(network, place, minute) { minute < cut_off[place] }

  if minute < high_water {
    prove every lane in network.lanes {
      if can_escape(network, exit(lane), minute + lane.minutes) {
        minute + lane.minutes < cut_off[exit(lane)]
      }
    } by {
      is_never_early(network, cut_off, exit(lane), minute + lane.minutes)
    }
  }
}

proof fn bookable_groups_escape(network: Network, groups: [Group], group: Group, k: Int) {
  require can_take(network, groups, group), follows_the_signs(network, group.legs)
  require 0 <= k < group.legs.size
  decreases group.legs.size - k

  claim can_escape(network, start_of(network, group.legs[k]), group.legs[k].enters)

  if k + 1 < group.legs.size { bookable_groups_escape(network, groups, group, k + 1) }
  spec lane = network.lanes[group.legs[k].lane]
  prove can_escape(network, exit(lane), group.legs[k].enters + lane.minutes)
}
