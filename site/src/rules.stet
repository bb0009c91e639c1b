// What the claims mean by an unbroken route, a dry one, and room for a group. None of this is
// built. It reads only the network and the groups, and calls nothing that the code calls, so that
// no one slip can change both. Keep it that way, however alike the two look.
import ./network { Group, Lane, Leg, Network, Place, high_water }
import ./orders { Orders }

// ## Routes

pub spec fn start_of(network: Network, leg: Leg) -> Int {
  if leg.is_reversed { network.lanes[leg.lane].end } else { network.lanes[leg.lane].start }
}

pub spec fn end_of(network: Network, leg: Leg) -> Int {
  if leg.is_reversed { network.lanes[leg.lane].start } else { network.lanes[leg.lane].end }
}

pub spec fn departure(group: Group) -> Int { group.legs[0].enters }

pub spec fn arrival(group: Group) -> Int { group.legs[group.legs.size - 1].exits }

// Each leg is a real lane, takes as long as that lane does, and begins where and when the one
// before it ended.
pub spec fn is_unbroken(network: Network, from: Int, legs: [Leg], to: Int) -> Bool {
  legs.size > 0
    and 0 <= from < network.places.size
    and 0 <= to < network.places.size
    and every leg in legs {
      leg.lane < network.lanes.size and leg.exits - leg.enters == network.lanes[leg.lane].minutes
    }
    and start_of(network, legs[0]) == from
    and end_of(network, legs[legs.size - 1]) == to
    and every k in 1..legs.size {
      legs[k].enters == legs[k - 1].exits
        and start_of(network, legs[k]) == end_of(network, legs[k - 1])
    }
}

pub spec fn is_dry(network: Network, group: Group) -> Bool {
  every leg in group.legs {
    leg.enters + network.lanes[leg.lane].minutes < network.lanes[leg.lane].floods_at
  }
}

pub spec fn follows_the_signs(network: Network, legs: [Leg]) -> Bool {
  every leg in legs { leg.is_reversed == network.lanes[leg.lane].is_reversed }
}

// This asks less than the signs do, since those who have left may drive a lane the usual way after
// it's been reversed.
pub spec fn has_its_reversals(network: Network, legs: [Leg]) -> Bool {
  every leg in legs {
    if leg.is_reversed { network.lanes[leg.lane].is_reversed }
  }
}

// ## Orders

pub spec fn is_in_time(orders: Orders, minute: Int) -> Bool {
  if orders.wait_until is some(until) { until <= minute } else { true }
}

pub spec fn is_allowed(only_to: Int?, shelter: Int) -> Bool {
  only_to is none or only_to == shelter
}

// Like the signs, orders bind new bookings, and not those who have left.
pub spec fn follows_its_orders(network: Network, group: Group) -> Bool {
  group.home < network.places.size
    and is_in_time(network.places[group.home].orders, departure(group))
    and is_allowed(network.places[group.home].orders.only_to, group.shelter)
}

pub spec fn differ_only_in_orders(one: Network, other: Network) -> Bool {
  one.lanes == other.lanes
    and one.places.size == other.places.size
    and every id, place in one.places {
      place.homes == other.places[id].homes and place.beds == other.places[id].beds
    }
}

// Whether the two are the same, apart from waits that are over by `minute`.
pub spec fn are_alike(one: Orders, other: Orders, minute: Int) -> Bool {
  one.only_to == other.only_to
    and (one.wait_until == other.wait_until
      or (is_in_time(one, minute) and is_in_time(other, minute)))
}

pub spec fn bind_alike(one: Network, other: Network, minute: Int) -> Bool {
  differ_only_in_orders(one, other)
    and every id, place in one.places { are_alike(place.orders, other.places[id].orders, minute) }
}

// ## Homes

pub spec fn residents_of(place: Place) -> Int { place.homes.sum(home => home.residents) }

// Whether the place has homes, and all of them have flooded.
pub spec fn is_flooded(place: Place, minute: Int) -> Bool {
  place.homes.size > 0 and every home in place.homes { home.floods_at <= minute }
}

// How many people live in the homes that are higher than home `k`.
pub spec fn residents_above(place: Place, k: Int) -> Int {
  place.homes[k + 1..].sum(home => home.residents)
}

// How many people leave this place in this minute or a later one.
pub spec fn leaving_from(groups: [Group], home: Int, minute: Int) -> Int {
  groups.sum(group => if group.home == home and departure(group) >= minute {
    group.people
  } else {
    0
  })
}

// Whether there'd still be a dry home for everyone who leaves, if these people left in this minute.
// Those who leave once a home has flooded have to come from the higher ones. parties.stet proves
// that this is enough.
pub spec fn has_dry_homes(
  network: Network,
  groups: [Group],
  place: Int,
  minute: Int,
  people: Int,
) -> Bool {
  every k, home in network.places[place].homes {
    minute < home.floods_at
      or leaving_from(groups, place, home.floods_at) + people
        <= residents_above(network.places[place], k)
  }
}

// ## Room

pub spec fn coming_from(groups: [Group], home: Int) -> Int {
  groups.sum(group => if group.home == home { group.people } else { 0 })
}

pub spec fn bound_for(groups: [Group], shelter: Int) -> Int {
  groups.sum(group => if group.shelter == shelter { group.people } else { 0 })
}

pub spec fn enters(legs: [Leg], lane: Int, minute: Int) -> Bool {
  legs.any(leg => leg.lane == lane and leg.enters == minute)
}

// How many people enter this lane in this minute.
pub spec fn traffic(groups: [Group], lane: Int, minute: Int) -> Int {
  groups.sum(group => if enters(group.legs, lane, minute) { group.people } else { 0 })
}

// Whether one of the legs is on this lane, this way, in this minute or a later one.
pub spec fn drives(legs: [Leg], lane: Int, is_reversed: Bool, minute: Int) -> Bool {
  any leg in legs {
    leg.lane == lane and leg.is_reversed == is_reversed and minute <= leg.exits
  }
}

pub spec fn is_busy(groups: [Group], lane: Int, is_reversed: Bool, minute: Int) -> Bool {
  any group in groups { drives(group.legs, lane, is_reversed, minute) }
}

// Whether a plan that has these groups can take one more.
pub spec fn can_take(network: Network, groups: [Group], group: Group) -> Bool {
  is_unbroken(network, group.home, group.legs, group.shelter)
    and is_dry(network, group)
    and has_dry_homes(network, groups, group.home, departure(group), group.people)
    and coming_from(groups, group.home) + group.people <= residents_of(network.places[group.home])
    and bound_for(groups, group.shelter) + group.people <= network.places[group.shelter].beds
    and every leg in group.legs {
      traffic(groups, leg.lane, leg.enters) + group.people <= network.lanes[leg.lane].capacity
        and not is_busy(groups, leg.lane, not leg.is_reversed, leg.enters)
    }
}

pub spec fn never_meet(one: Group, other: Group) -> Bool {
  every a in one.legs {
    every b in other.legs {
      a.lane != b.lane or a.is_reversed == b.is_reversed or a.exits < b.enters or b.exits < a.enters
    }
  }
}

// ## Escapes

pub spec fn entrance(lane: Lane) -> Int {
  if lane.is_reversed { lane.end } else { lane.start }
}

pub spec fn exit(lane: Lane) -> Int {
  if lane.is_reversed { lane.start } else { lane.end }
}

// Whether someone who's at this place in this minute can get to an open shelter, on empty roads.
// With `only_to`, no other shelter counts.
pub spec fn can_escape(network: Network, only_to: Int?, place: Int, minute: Int) -> Bool {
  decreases max(high_water - minute, 0)

  if place < 0 or place >= network.places.size or minute >= high_water { return false }
  (network.places[place].beds > 0 and is_allowed(only_to, place)) or any lane in network.lanes {
    entrance(lane) == place
      and minute + lane.minutes < lane.floods_at
      and can_escape(network, only_to, exit(lane), minute + lane.minutes)
  }
}

// Whether one more person could enter this lane in this minute, the way that its signs point.
pub spec fn has_room(network: Network, groups: [Group], id: Int, minute: Int) -> Bool {
  traffic(groups, id, minute) < network.lanes[id].capacity
    and not is_busy(groups, id, not network.lanes[id].is_reversed, minute)
}

// Whether one more person could drive this leg.
pub spec fn is_open(network: Network, groups: [Group], leg: Leg) -> Bool {
  leg.lane < network.lanes.size
    and leg.is_reversed == network.lanes[leg.lane].is_reversed
    and leg.exits == leg.enters + network.lanes[leg.lane].minutes
    and leg.exits < network.lanes[leg.lane].floods_at
    and has_room(network, groups, leg.lane, leg.enters)
}

pub spec fn never_doubles_back(network: Network, legs: [Leg]) -> Bool {
  every k, leg in legs {
    every earlier in 0..=k { start_of(network, legs[earlier]) != end_of(network, leg) }
  }
}

// Whether no more people could be booked to leave this home in this minute, within its
// orders, by any route at all that passes no place twice.
pub spec fn is_stuck(network: Network, groups: [Group], home: Int, minute: Int) -> Bool {
  opaque
  every group: Group {
    if group.home == home and departure(group) == minute and can_take(network, groups, group) {
      not (follows_the_signs(network, group.legs)
        and follows_its_orders(network, group)
        and never_doubles_back(network, group.legs))
    }
  }
}

// ## Revisions

pub spec fn gone_before(groups: [Group], minute: Int) -> [Group] {
  groups.filter(group => departure(group) < minute)
}

// Whether `after` has a lane of this number, with the same ends as lane `id` of `before`.
pub spec fn is_same_lane(before: Network, id: Int, after: Network, new_id: Int) -> Bool {
  0 <= id < before.lanes.size
    and 0 <= new_id < after.lanes.size
    and after.lanes[new_id].start == before.lanes[id].start
    and after.lanes[new_id].end == before.lanes[id].end
}

// The same people, on the same lanes, the same way, in the same minutes. A lane's number only
// changes if that number is now another road's, or nobody's.
pub spec fn is_same_trip(before: Network, group: Group, after: Network, kept: Group) -> Bool {
  (kept.people, kept.home, kept.shelter) == (group.people, group.home, group.shelter)
    and kept.legs.size == group.legs.size
    and every k, leg in group.legs {
      kept.legs[k].is_reversed == leg.is_reversed
        and kept.legs[k].enters == leg.enters
        and kept.legs[k].exits == leg.exits
        and is_same_lane(before, leg.lane, after, kept.legs[k].lane)
        and (kept.legs[k].lane == leg.lane or not is_same_lane(before, leg.lane, after, leg.lane))
    }
}

// Whether the change leaves the group its home, its shelter and its lanes, as good as they were.
// A lane that it drives in reverse has to stay reversed. Anything else may be added or taken away,
// and any lane may be reversed.
pub spec fn is_spared(before: Network, group: Group, after: Network) -> Bool {
  group.home < min(before.places.size, after.places.size)
    and group.shelter < min(before.places.size, after.places.size)
    and are_homes_spared(before.places[group.home], after.places[group.home])
    and after.places[group.shelter].beds >= before.places[group.shelter].beds
    and every leg in group.legs {
      any new_id, lane in after.lanes {
        is_lane_spared(before, leg.lane, after, new_id)
          and (lane.is_reversed or not leg.is_reversed)
      }
    }
}

pub spec fn are_homes_spared(before: Place, after: Place) -> Bool {
  after.homes.size == before.homes.size and every k, home in before.homes {
    after.homes[k].residents >= home.residents and after.homes[k].floods_at >= home.floods_at
  }
}

// A lane that gets a new number can only be told from the others if none has the same ends.
pub spec fn is_lane_spared(before: Network, id: Int, after: Network, new_id: Int) -> Bool {
  is_same_lane(before, id, after, new_id)
    and after.lanes[new_id].minutes == before.lanes[id].minutes
    and after.lanes[new_id].capacity >= before.lanes[id].capacity
    and after.lanes[new_id].floods_at >= before.lanes[id].floods_at
    and (new_id == id or (has_no_twin(before, id) and has_no_twin(after, new_id)))
}

pub spec fn has_no_twin(network: Network, id: Int) -> Bool {
  every other in 0..network.lanes.size {
    other == id or not is_same_lane(network, id, network, other)
  }
}
