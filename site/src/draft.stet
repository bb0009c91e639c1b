// A plan as the planner made it. Once some have left, the planner may not make the same plan twice,
// so a drill keeps its draft for as long as that will serve.
import ./network { Group, Minute, Network, high_water }
import ./plan { Plan }
import ./planner
import ./rules { bind_alike, can_take, departure, follows_its_orders, is_stuck }

part proofs/draft

// It was made for those who were at home at `from`, and booked `on_detours` of them on a detour.
pub type Draft { pub readonly plan: Plan, pub readonly from: Minute, pub readonly on_detours: Int }
  claim every group in @plan.groups {
    if departure(group) >= @from { follows_its_orders(@plan.network, group) }
  }
  claim every home in 0..@plan.network.places.size {
    every minute in @from..=high_water { is_stuck(@plan.network, @plan.groups, home, minute) }
  }

// `plan` has just those who have left.
pub fn Draft.new(take plan: Plan, from: Minute) -> Draft {
  proved require every group in plan.groups { departure(group) < from }
  claim result.from == from and result.plan.network == old plan.network
  claim rules.gone_before(result.plan.groups, from) == old plan.groups

  spec gone = plan.groups
  first_detour = planner.complete(edit plan, from)
  proof only_the_first_have_gone(gone, plan.groups, from)
  on_detours = plan.groups[first_detour..].sum(group => group.people)
  Draft { plan, from, on_detours }
}

// Whether it was made for this network, apart from any waits that are over by `minute`.
pub fn Draft.serves(self, network: Network, minute: Minute) -> Bool {
  claim result == (@from <= minute and bind_alike(@plan.network, network, minute))

  made_for = @plan.network
  @from <= minute
    and made_for.lanes == network.lanes
    and made_for.places.size == network.places.size
    and every id, place in network.places {
      made_for.places[id].homes == place.homes
        and made_for.places[id].beds == place.beds
        and made_for.places[id].orders.in_force_at(minute) == place.orders.in_force_at(minute)
    }
}

// Whether these are just the groups that it has leave before `minute`.
pub fn Draft.has_sent(self, groups: [Group], minute: Minute) -> Bool {
  @plan.groups.filter(group => group.leaves_at() < minute) == groups
}

// Its bookings, as a plan for a network that it serves.
pub fn Draft.plan_for(self, take network: Network, minute: Minute) -> Plan {
  proved require @from <= minute and bind_alike(@plan.network, network, minute)
  claim result.network == old network and result.groups == @plan.groups
  claim every group in result.groups {
    if departure(group) >= minute { follows_its_orders(result.network, group) }
  }

  claim every home in 0..result.network.places.size {
    every later in minute..=high_water { is_stuck(result.network, result.groups, home, later) }
  }

  prove every home in 0..network.places.size {
    every later in minute..=high_water { is_stuck(network, @plan.groups, home, later) }
  } by {
    is_stuck_alike(@plan.network, network, @plan.groups, home, minute, later)
  }

  @plan.with_orders_of(network)
}
