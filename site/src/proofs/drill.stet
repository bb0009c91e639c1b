// Why a change of orders, or a lower sea, takes nothing from those who have left, and why Undo and
// a wait that's over leave a plan as it was.
part of drill

// Past waits bind nobody, and works that are no worse spare everyone who has left.
proof fn some_changes_are_harmless(drill: Drill, works: Works, minute: Minute) {
  require layout.network_of(works) returns _

  spec (was, now) = (drill.plan.network, layout.network_of(works))
  claim if differ_in_past_waits(drill.works, works, minute) { bind_alike(was, now, minute) }
  claim if is_no_worse(works, drill.works) {
    every group in gone_before(drill.plan.groups, minute) { is_spared(was, group, now) }
  }

  if differ_in_past_waits(drill.works, works, minute) {
    past_waits_bind_alike(drill.works, works, minute)
  }

  if is_no_worse(works, drill.works) {
    the_network_is_as_good(drill.works, works)
    everyone_is_spared(drill.plan, now)
  }
}

// The two differ only in their orders, and in that things may flood later in `after`.
spec fn is_as_good(before: Network, after: Network) -> Bool {
  after.lanes.size == before.lanes.size
    and after.places.size == before.places.size
    and every id, lane in before.lanes {
      after.lanes[id] == Lane { ..lane, floods_at: after.lanes[id].floods_at }
        and after.lanes[id].floods_at >= lane.floods_at
    }
    and every id, place in before.places {
      rules.are_homes_spared(place, after.places[id]) and after.places[id].beds == place.beds
    }
}

proof fn the_network_is_as_good(before: Works, after: Works) {
  require is_no_worse(after, before)
  require layout.network_of(before) returns _, layout.network_of(after) returns _

  spec (was, now) = (layout.network_of(before), layout.network_of(after))
  claim is_as_good(was, now)

  prove identical(layout.roads_of(before), layout.roads_of(after))
  prove every height: F32 { after.sea.floods_at(height) >= before.sea.floods_at(height) } by {
    tide.a_surge_floods_ten_minutes_sooner(height)
  }
}

proof fn everyone_is_spared(plan: Plan, after: Network) {
  claim if is_as_good(plan.network, after) {
    every group in plan.groups { is_spared(plan.network, group, after) }
  }
}

proof fn past_waits_bind_alike(one: Works, other: Works, minute: Minute) {
  require differ_in_past_waits(one, other, minute)
  require layout.network_of(one) returns _, layout.network_of(other) returns _

  spec (was, now) = (layout.network_of(one), layout.network_of(other))
  claim bind_alike(was, now, minute)

  prove every id, lane in was.lanes { lane == now.lanes[id] }
  prove rules.differ_only_in_orders(was, now)
}

spec fn serves(draft: Draft, network: Network, minute: Int) -> Bool {
  draft.from <= minute and bind_alike(draft.plan.network, network, minute)
}

// Whether a change at `minute` leaves Undo a way back to the draft that the minute began with. One
// that binds nobody keeps the draft. Otherwise the minute's first change sets that draft aside, and
// a later one takes its bookings up again, if it serves and has sent the same people so far.
spec fn keeps_the_way_back(before: Drill, after: Drill, minute: Int) -> Bool {
  if serves(before.draft.value, after.plan.network, minute) {
    identical(after.draft, before.draft)
  } else if before.draft.from != minute {
    after.draft.from == minute and identical(after.draft_for_undo, before.draft)
  } else if serves(before.draft_for_undo.value, after.plan.network, minute)
      and gone_before(before.draft_for_undo.plan.groups, minute)
        == gone_before(after.plan.groups, minute) {
    after.plan.groups == before.draft_for_undo.plan.groups
  } else {
    true
  }
}

// Lanes are known by their ends, so trips that are moved to another network and back are unchanged.
proof fn there_and_back(was: Plan, now: Plan, again: Plan, minute: Int) {
  spec (first, moved, back) = (
    gone_before(was.groups, minute),
    gone_before(now.groups, minute),
    gone_before(again.groups, minute),
  )

  require again.network == was.network
  require every id in 0..was.network.lanes.size { rules.has_no_twin(was.network, id) }
  require moved.size == first.size, back.size == first.size
  require every k, group in first { is_same_trip(was.network, group, now.network, moved[k]) }
  require every k, group in moved { is_same_trip(now.network, group, again.network, back[k]) }

  claim back == first

  prove every k, group in first {
    every j, leg in group.legs { back[k].legs[j] == leg }
  }
}
