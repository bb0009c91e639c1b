// Why a change of orders, or a lower sea, takes nothing from those who have left.
part of drill

// The two differ only in their orders, and in that things may flood later in `after`.
spec fn is_as_good(before: Network, after: Network) -> Bool {
  after.lanes.size == before.lanes.size
    and after.places.size == before.places.size
    and every id, lane in before.lanes {
      after.lanes[id] == Lane { ..lane, floods_at: after.lanes[id].floods_at }
        and after.lanes[id].floods_at >= lane.floods_at
    }
    and every id, place in before.places {
      rules.are_homes_spared(place, after.places[id]) and after.places[id].beds == place.beds
    }
}

proof fn the_network_is_as_good(before: Works, after: Works) {
  require identical(before.island, after.island), identical(before.all, after.all)
  require after.sea == before.sea or after.sea == :usual
  require layout.network_of(before) returns _, layout.network_of(after) returns _

  spec (was, now) = (layout.network_of(before), layout.network_of(after))
  claim is_as_good(was, now)

  prove identical(layout.roads_of(before), layout.roads_of(after))
  prove every height: F32 { after.sea.floods_at(height) >= before.sea.floods_at(height) } by {
    tide.a_surge_floods_ten_minutes_sooner(height)
  }
}

proof fn everyone_is_spared(plan: Plan, after: Network) {
  claim if is_as_good(plan.network, after) {
    every group in plan.groups { is_spared(plan.network, group, after) }
  }
}
