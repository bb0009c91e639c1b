// The evacuation plan. Only this module can change one, so its rules hold whatever a planner
// proposes and whatever the class builds.
import ./network { Group, Leg, Minute, Network, PlaceId, high_water }
import ./orders { Orders }
import ./rules {
  bound_for, can_take, coming_from, departure, follows_its_orders, follows_the_signs, gone_before,
  has_dry_homes, has_its_reversals, is_busy, is_lane_spared, is_same_trip, is_spared, is_unbroken,
  leaving_from, never_meet, residents_above, residents_of, traffic,
}
import ./timetable { LaneLog }

part proofs/plan

pub type Refusal =
  | no_such_journey
  | wrong_way
  | against_orders
  | floods
  | nobody_left
  | shelter_full
  | no_road_space

// `unplanned` and `beds_taken` have a number for each place, and `logs` has a log for each lane.
// `spare_above` has one for each of a place's homes: the people in the higher homes, less those who
// are booked to leave once it has flooded.
pub type Plan {
  pub readonly network: Network,
  pub readonly groups: List<Group>,
  pub readonly unplanned: List<Size>,
  pub readonly beds_taken: List<Size>,
  pub readonly logs: List<LaneLog>,
  spare_above: List<List<Size>>,
}
  claim @unplanned.size == @network.places.size and @beds_taken.size == @network.places.size
  claim @logs.size == @network.lanes.size and @spare_above.size == @network.places.size
  // Every group has an unbroken route from its home to its shelter.
  claim every group in @groups { is_unbroken(@network, group.home, group.legs, group.shelter) }
  // Those who leave once a home has flooded never outnumber the people in the higher homes.
  claim every id, place in @network.places {
    @spare_above[id].size == place.homes.size and every k, home in place.homes {
      @spare_above[id][k] + leaving_from(@groups, id, home.floods_at) == residents_above(place, k)
    }
  }
  // No group is on a lane that floods before it's across.
  claim every group in @groups {
    every leg in group.legs {
      leg.enters + @network.lanes[leg.lane].minutes < @network.lanes[leg.lane].floods_at
    }
  }
  // No shelter is sent more people than it has beds.
  claim every id, place in @network.places {
    @beds_taken[id] == bound_for(@groups, id) and @beds_taken[id] <= place.beds
  }
  // Bookings never exceed a lane's capacity in any minute.
  claim every id, lane in @network.lanes {
    every minute in 0..=high_water {
      @logs[id].entering[minute] == traffic(@groups, id, minute)
        and @logs[id].entering[minute] <= lane.capacity
    }
  }
  // Each resident is in one group or is counted as having no plan.
  claim every id, place in @network.places {
    @unplanned[id] + coming_from(@groups, id) == residents_of(place)
  }
  claim @unplanned.sum() + @groups.sum(group => group.people) == @network.places.sum(residents_of)
  // Nobody drives a lane in reverse unless it's reversed now.
  claim every group in @groups { has_its_reversals(@network, group.legs) }
  // Two groups never meet head-on, however the lanes are reversed.
  claim every i, one in @groups {
    every other in @groups[..i] { never_meet(one, other) }
  }
  // Each group had room beside those that were booked before it.
  claim every i, group in @groups { can_take(@network, @groups[..i], group) }
  // The logs hold a lane for oncoming traffic for as long as there is any, and no longer.
  claim every id, log in @logs {
    every is_reversed: Bool {
      every minute in 0..=high_water {
        (minute < log.busy_until(is_reversed)) == is_busy(@groups, id, is_reversed, minute)
      }
    }
  }

pub fn Plan.new(take network: Network) -> Plan {
  claim result.network == network and result.groups.is_empty()

  Plan {
    groups: [],
    unplanned: network.places.map(place => place.residents()),
    beds_taken: List.filled(network.places.size, 0),
    logs: List.filled(network.lanes.size, LaneLog()),
    spare_above: network.places.map(place => place.residents_above_each()),
    network,
  }
}

pub fn Plan.free_beds(self, place: PlaceId) -> Size {
  require place < @network.places.size

  claim result == @network.places[place].beds - bound_for(@groups, place)

  @network.places[place].beds - @beds_taken[place]
}

// How many more people could leave a place in this minute, with a dry home for them and for all who
// are booked already.
pub fn Plan.able_to_leave(self, home: PlaceId, minute: Minute) -> Size {
  require home < @network.places.size

  claim result <= @unplanned[home]
  claim every people in 1..=@unplanned[home] {
    (people <= result) == has_dry_homes(@network, @groups, home, minute, people)
  }

  var people = @unplanned[home]
  for k in 0..@network.places[home].homes_flooded(minute) {
    invariant people <= @unplanned[home]
      and every done in 0..k { people <= @spare_above[home][done] }
    invariant people == @unplanned[home] or any done in 0..k { people == @spare_above[home][done] }

    people = min(people, @spare_above[home][k])
  }

  people
}

// Whether people who have these orders could end their journey here.
pub fn Plan.has_bed_at(self, place: PlaceId, orders: Orders) -> Bool {
  require place < @network.places.size

  claim result
    == (rules.is_allowed(orders.only_to, place)
      and bound_for(@groups, place) < @network.places[place].beds)

  @free_beds(place) > 0 and orders.may_end_at(place)
}

pub fn Plan.has_free_beds(self, orders: Orders) -> Bool {
  any id in 0..@network.places.size { @has_bed_at(id, orders) }
}

// The positions in `groups` of a neighborhood's groups, in the order in which they leave.
pub fn Plan.leaving(self, home: PlaceId) -> List<Size> {
  claim every n, k in result {
    k < @groups.size
      and every earlier in result[..n] { departure(@groups[earlier]) <= departure(@groups[k]) }
  }

  claim every minute in 0..=high_water {
    result.sum(k => people_from(@groups, k, minute)) == leaving_from(@groups, home, minute)
  }

  var found = List<Size>()
  for k, group in @groups {
    if group.home == home { found.push(k) }
  }

  found.sorted_by(k => @groups[k].leaves_at())
}

// The people in group `k`, if it leaves in this minute or a later one.
pub spec fn people_from(groups: [Group], k: Int, minute: Int) -> Int {
  claim result >= 0

  if 0 <= k < groups.size and departure(groups[k]) >= minute { groups[k].people } else { 0 }
}

// How many more people could take this leg. A reversed lane has no room until the last group that
// was booked the other way is off it.
pub fn Plan.room_on(self, leg: Leg) -> Size {
  require leg.lane < @network.lanes.size

  claim result
    == if is_busy(@groups, leg.lane, not leg.is_reversed, leg.enters) {
      0
    } else {
      @network.lanes[leg.lane].capacity - traffic(@groups, leg.lane, leg.enters)
    }

  log = @logs[leg.lane]
  if leg.enters < log.busy_until(not leg.is_reversed) { return 0 }
  @network.lanes[leg.lane].capacity - log.entering[leg.enters]
}

// Adds a group to the plan, or fails with a Refusal.
pub fn Plan.book(edit self, take group: Group) {
  claim succeeds
    == (can_take(@network, old @groups, group)
      and follows_the_signs(@network, group.legs)
      and follows_its_orders(@network, group))
  claim if fails { identical(self, old self) } else { @groups == old @groups + [group] }
  claim @network == old @network
  claim never panics

  if group.legs.any(leg => @network.lanes.get(leg.lane)?.is_reversed == some(not leg.is_reversed)) {
    fail Refusal.wrong_way
  }

  if @network.places.get(group.home) is some(home)
      and not (home.orders.may_leave_in(group.leaves_at())
        and home.orders.may_end_at(group.shelter)) {
    fail Refusal.against_orders
  }

  @admit(group)
}

fn Plan.admit(edit self, take group: Group) {
  claim succeeds
    == (can_take(@network, old @groups, group) and has_its_reversals(@network, group.legs))
  claim if fails { identical(self, old self) } else { @groups == old @groups + [group] }
  claim @network == old @network
  claim never panics

  if not @network.is_journey(group) { fail Refusal.no_such_journey }
  prove every leg in group.legs { leg.lane < @network.lanes.size }
  if group.legs.any(leg => leg.is_reversed and not @network.lanes[leg.lane].is_reversed) {
    fail Refusal.wrong_way
  }

  if not @network.stays_dry(group) { fail Refusal.floods }
  if group.people > @unplanned[group.home] { fail Refusal.nobody_left }
  if group.people > @able_to_leave(group.home, group.leaves_at()) { fail Refusal.floods }
  if group.people > @free_beds(group.shelter) { fail Refusal.shelter_full }
  if group.legs.any(leg => group.people > @room_on(leg)) { fail Refusal.no_road_space }

  timetable.reserve(edit @logs, group)

  // The group has to come from above each home that has flooded by the time it leaves.
  flooded = @network.places[group.home].homes_flooded(group.leaves_at())
  take_from_first(edit @spare_above[group.home], flooded, group.people)
  @unplanned[group.home] -= group.people
  @beds_taken[group.shelter] += group.people
  @groups.push(group)
}

fn take_from_first(edit counts: List<Size>, how_many: Size, people: Size) {
  proved require how_many <= counts.size and every k in 0..how_many { people <= counts[k] }
  claim counts.size == old counts.size
  claim every k, count in counts {
    count == (old counts)[k] - (if k < how_many { people } else { 0 })
  }

  claim never panics

  for k in 0..how_many { counts[k] -= people }
}

// The same bookings under other orders, which only bind those that are made from now on.
pub fn Plan.with_orders_of(self, take network: Network) -> Plan {
  proved require rules.differ_only_in_orders(@network, network)
  claim result.network == old network and result.groups == @groups

  Plan { ..self, network }
}

// A plan for a changed network, with just the groups that left home before `minute`. It fails if
// the change takes away something that one of them needs.
pub fn Plan.revised(self, take network: Network, minute: Minute) -> Plan {
  spec gone = gone_before(@groups, minute)
  claim if succeeds {
    result.network == network and result.groups.size == gone.size
  }

  // Nobody who has left is recalled, delayed, or moved to another road.
  claim if succeeds {
    every k, group in gone { is_same_trip(@network, group, network, result.groups[k]) }
  }

  spec are_all_spared = every group in gone { is_spared(@network, group, old network) }
  claim if are_all_spared { succeeds }

  var plan = Plan(network)
  for k, group in @groups {
    invariant plan.groups.size == gone_before(@groups[..k], minute).size
    invariant every j, one in gone_before(@groups[..k], minute) {
      is_same_trip(@network, one, network, plan.groups[j])
    }

    // The groups that are kept need no more room than they did, so the next one still fits.
    invariant if are_all_spared { uses_no_more(@network, @groups[..k], network, plan.groups) }

    if group.leaves_at() >= minute {
      prove if are_all_spared {
        uses_no_more(@network, @groups[..k + 1], network, plan.groups)
      } by {
        dropping_uses_no_more(@network, @groups[..k], group, network, plan.groups)
      }

      continue
    }

    kept = renumbered(@network, group, network)
    prove if are_all_spared {
      can_take(network, plan.groups, kept)
        and has_its_reversals(network, kept.legs)
        and uses_no_more(@network, @groups[..k + 1], network, plan.groups + [kept])
    } by {
      spared_group_fits(@network, @groups[..k], group, network, plan.groups, kept)
      keeping_uses_no_more(@network, @groups[..k], group, network, plan.groups, kept)
    }

    plan.admit(kept)
  }

  plan
}

fn renumbered(before: Network, take group: Group, after: Network) -> Group {
  claim if succeeds { is_same_trip(before, old group, after, result) }
  claim if is_spared(before, old group, after) { succeeds }

  for edit leg in group.legs {
    leg.lane = after.counterpart(leg.lane, before.lanes[leg.lane]) else fail Refusal.no_such_journey
  }

  group
}
