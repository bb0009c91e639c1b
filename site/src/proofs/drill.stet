// Why a change of orders takes nothing from those who have left.
part of drill

spec fn differs_only_in_orders(before: Network, after: Network) -> Bool {
  after.lanes.size == before.lanes.size
    and after.places.size == before.places.size
    and every id, lane in before.lanes { after.lanes[id] == lane }
    and every id, place in before.places {
      after.places[id].homes == place.homes and after.places[id].beds == place.beds
    }
}

proof fn orders_change_nothing_else(before: Works, after: Works) {
  require identical(before.island, after.island),
    identical(before.all, after.all),
    before.sea == after.sea
  require layout.network_of(before) returns _, layout.network_of(after) returns _

  spec (was, now) = (layout.network_of(before), layout.network_of(after))
  claim differs_only_in_orders(was, now)

  prove identical(layout.roads_of(before), layout.roads_of(after))
}

proof fn orders_spare_everyone(plan: Plan, after: Network) {
  claim if differs_only_in_orders(plan.network, after) {
    every group in plan.groups { is_spared(plan.network, group, after) }
  }
}
