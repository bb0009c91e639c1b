// The evacuation plan. Only this module can change one, so its rules hold whatever a planner
// proposes and whatever the class builds.
import ./network { Group, LaneId, Leg, Minute, Network, PlaceId, high_water }
import ./rules {
  bound_for, can_take, coming_from, departure, follows_the_signs, is_busy, is_unbroken, never_meet,
  traffic,
}
import ./timetable { LaneLog }

pub type Refusal = no_such_journey | wrong_way | floods | nobody_left | shelter_full | no_road_space

// `unplanned` and `beds_taken` have a number for each place, and `logs` has a log for each lane.
pub type Plan {
  pub readonly network: Network,
  pub readonly groups: List<Group>,
  pub readonly unplanned: List<Size>,
  pub readonly beds_taken: List<Size>,
  pub readonly logs: List<LaneLog>,
}
  claim @unplanned.size == @network.places.size and @beds_taken.size == @network.places.size
  claim @logs.size == @network.lanes.size
  // Every group has an unbroken route from its home to its shelter.
  claim every group in @groups { is_unbroken(@network, group.home, group.legs, group.shelter) }
  // No group is still at home when that floods, or on a lane that floods before it's across.
  claim every group in @groups { departure(group) < @network.places[group.home].floods_at }
  claim every group in @groups {
    every leg in group.legs {
      leg.enters + @network.lanes[leg.lane].minutes < @network.lanes[leg.lane].floods_at
    }
  }
  // No shelter is sent more people than it has beds.
  claim every id, place in @network.places {
    @beds_taken[id] == bound_for(@groups, id) and @beds_taken[id] <= place.beds
  }
  // Bookings never exceed a lane's capacity in any minute.
  claim every id, lane in @network.lanes {
    every minute in 0..=high_water {
      @logs[id].entering[minute] == traffic(@groups, id, minute)
        and @logs[id].entering[minute] <= lane.capacity
    }
  }
  // Each resident is in one group or is counted as having no plan.
  claim every id, place in @network.places {
    @unplanned[id] + coming_from(@groups, id) == place.residents
  }
  claim @unplanned.sum() + @groups.sum(group => group.people)
    == @network.places.sum(p => p.residents)
  // Two groups never meet head-on, however the lanes are reversed.
  claim every i, one in @groups {
    every other in @groups[..i] { never_meet(one, other) }
  }
  // The logs hold a lane for oncoming traffic for as long as there is any, and no longer.
  claim every id, log in @logs {
    every is_reversed: Bool {
      every minute in 0..=high_water {
        (minute < log.busy_until(is_reversed)) == is_busy(@groups, id, is_reversed, minute)
      }
    }
  }

pub fn Plan.new(take network: Network) -> Plan {
  claim result.network == network and result.groups.is_empty()

  Plan {
    groups: [],
    unplanned: network.places.map(place => place.residents),
    beds_taken: List.filled(network.places.size, 0),
    logs: List.filled(network.lanes.size, LaneLog()),
    network,
  }
}

pub fn Plan.free_beds(self, place: PlaceId) -> Size {
  require place < @network.places.size

  claim result == @network.places[place].beds - bound_for(@groups, place)

  @network.places[place].beds - @beds_taken[place]
}

// How many more people could take this leg. A reversed lane has no room until the last group that
// was booked the other way is off it.
pub fn Plan.room_on(self, leg: Leg) -> Size {
  require leg.lane < @network.lanes.size

  claim result
    == if is_busy(@groups, leg.lane, not leg.is_reversed, leg.enters) {
      0
    } else {
      @network.lanes[leg.lane].capacity - traffic(@groups, leg.lane, leg.enters)
    }

  log = @logs[leg.lane]
  if leg.enters < log.busy_until(not leg.is_reversed) { return 0 }
  @network.lanes[leg.lane].capacity - log.entering[leg.enters]
}

// Adds a group to the plan, or fails with a Refusal.
pub fn Plan.book(edit self, take group: Group) {
  claim succeeds
    == (can_take(@network, old @groups, group) and follows_the_signs(@network, group.legs))
  claim if fails { identical(self, old self) } else { @groups == old @groups + [group] }
  claim @network == old @network

  if not @network.is_journey(group) { fail Refusal.no_such_journey }
  if group.legs.any(leg => leg.is_reversed != @network.lanes[leg.lane].is_reversed) {
    fail Refusal.wrong_way
  }

  @admit(group)
}

fn Plan.admit(edit self, take group: Group) {
  claim succeeds == can_take(@network, old @groups, group)
  claim if fails { identical(self, old self) } else { @groups == old @groups + [group] }
  claim @network == old @network

  if not @network.is_journey(group) { fail Refusal.no_such_journey }
  if not @network.stays_dry(group) { fail Refusal.floods }
  if group.people > @unplanned[group.home] { fail Refusal.nobody_left }
  if group.people > @free_beds(group.shelter) { fail Refusal.shelter_full }
  if group.legs.any(leg => group.people > @room_on(leg)) { fail Refusal.no_road_space }

  timetable.reserve(edit @logs, group)
  @unplanned[group.home] -= group.people
  @beds_taken[group.shelter] += group.people
  @groups.push(group)
}

// A plan for a changed network, with just the groups that left home before `minute`. It fails if
// the change takes away something that one of them needs.
pub fn Plan.revised(self, take network: Network, minute: Minute) -> Plan {
  claim if succeeds {
    result.groups.map(itinerary)
      == @groups.filter(group => group.leaves_at() < minute).map(itinerary)
  }

  claim if succeeds { result.network == network }

  // Lanes are known by their ends, since their numbers shift when a causeway is taken down.
  new_ids = @network.lanes.map(lane => network.lane_between(lane.start, lane.end))
  var plan = Plan(network)
  for group in @groups {
    if group.leaves_at() < minute { plan.admit(renumbered(group, new_ids)) }
  }

  plan
}

spec fn itinerary(group: Group) -> (Int, Int, Int, Int, Int) {
  (group.people, group.home, group.shelter, group.leaves_at(), group.arrives_at())
}

fn renumbered(take group: Group, new_ids: [LaneId?]) -> Group {
  claim if succeeds { itinerary(result) == itinerary(old group) }

  for edit leg in group.legs {
    leg.lane = new_ids[leg.lane] else fail Refusal.no_such_journey
  }

  group
}
