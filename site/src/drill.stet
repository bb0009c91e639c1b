// One run of the evacuation: an island, what the class has done to it, and the plan that results.
import shading { Vec2 }
import ./island { Island }
import ./layout
import ./network { Lane, LaneId, Minute, Network, PlaceId, high_water }
import ./orders { Orders }
import ./plan { Plan }
import ./planner
import ./roads { Road }
import ./rules {
  departure, end_of, gone_before, is_same_trip, is_spared, is_stuck, follows_its_orders,
}
import ./tide { Sea }
import ./works { Work, Works }

part proofs/drill

// `roads` includes the causeways. Groups that leave before `revised_at` were booked before the
// latest change, and `on_detours` is how many people have been booked on a detour since.
pub type Drill {
  pub readonly island: Frozen<Island>,
  pub readonly works: Works,
  pub readonly roads: List<Road>,
  pub readonly plan: Plan,
  pub readonly revised_at: Minute,
  pub readonly on_detours: Int,
}
  // The plan and the roads that are drawn are those of the works that the class has now.
  claim identical(@island, @works.island) and identical(@roads, layout.roads_of(@works))
  claim layout.network_of(@works) returns _
  claim @plan.network == layout.network_of(@works)
  claim @plan.network.places.size == @works.orders.size
    and every id, place in @plan.network.places { place.orders == @works.orders[id] }
  // Every lane that anyone drives in reverse is one of the reversals that stand now.
  claim every group in @plan.groups {
    every leg in group.legs {
      if leg.is_reversed {
        @works.all.has(:one_way(leg.lane / 2, end_of(@plan.network, leg)))
      }
    }
  }
  // Nobody who was at home at the latest change leaves before their time, or for another shelter.
  claim every group in @plan.groups {
    if departure(group) >= @revised_at { follows_its_orders(@plan.network, group) }
  }
  // Nobody is left without a plan who could still be booked, within their orders.
  claim every home in 0..@plan.network.places.size {
    every minute in @revised_at..=high_water { is_stuck(@plan.network, @plan.groups, home, minute) }
  }

pub fn Drill.new(take island: Island) -> Drill { Drill.of_works(Works(Frozen.of(island))) }

// A drill in which these works stand from the siren.
pub fn Drill.of_works(take works: Works) -> Drill {
  completed(works, Plan(layout.network_of(works)), 0)
}

fn completed(take works: Works, take plan: Plan, from: Minute) -> Drill {
  proved require layout.network_of(works) returns _
  proved require plan.network == layout.network_of(works), layout.is_signed_by(works, plan.network)
  proved require plan.network.places.size == works.orders.size
    and every id, place in plan.network.places { place.orders == works.orders[id] }
  proved require every group in plan.groups { departure(group) < from }

  first_detour = planner.complete(edit plan, from)
  on_detours = plan.groups[first_detour..].sum(group => group.people)
  Drill {
    island: works.island,
    roads: layout.roads_of(works),
    works,
    plan,
    revised_at: from,
    on_detours,
  }
}

// Plans afresh for everyone who's still at home at `minute`. If those who have left depend on
// something that's been taken away, the drill starts again, and its `revised_at` is 0.
pub fn Drill.revised(self, take works: Works, minute: Minute) -> Drill {
  spec gone = gone_before(@plan.groups, minute)
  claim identical(result.works, old works)
  claim result.revised_at == minute or result.revised_at == 0

  // It only starts again if something that they need has gone.
  claim if every group in gone { is_spared(@plan.network, group, result.plan.network) } {
    result.revised_at == minute
  }

  // So a change of orders alone never starts it again, and nor does switching the surge off.
  spec is_no_worse = identical(old works.island, @works.island)
    and identical(old works.all, @works.all)
    and ((old works.sea) == @works.sea or (old works.sea) == :usual)
  claim if is_no_worse { result.revised_at == minute }

  // Otherwise those who have left drive on as they were, and nobody else is sent in the past.
  claim if result.revised_at == minute {
    result.plan.groups.size >= gone.size and every k, group in result.plan.groups {
      if k < gone.size {
        is_same_trip(@plan.network, gone[k], result.plan.network, group)
      } else {
        departure(group) >= minute
      }
    }
  }

  // A wait that's over binds nobody, so giving, changing or lifting one changes nobody's plan.
  claim if minute >= @revised_at and bind_alike(@works, old works, minute) {
    result.plan.groups == @plan.groups
  }

  network = layout.network_of(works)
  prove if is_no_worse { is_as_good(@plan.network, network) } by {
    the_network_is_as_good(@works, works)
  }

  prove if is_no_worse {
    every group in gone { is_spared(@plan.network, group, network) }
  } by {
    everyone_is_spared(@plan, network)
  }

  kept = @plan.revised(network, minute) catch _ { return completed(works, Plan(network), 0) }

  completed(works, kept, minute)
}

// Whether the two have the same works and sea, and allow the same to anyone who's at home at
// `minute`.
spec fn bind_alike(one: Works, other: Works, minute: Int) -> Bool {
  identical(one.island, other.island)
    and identical(one.all, other.all)
    and one.sea == other.sea
    and every home, orders in one.orders {
      orders.only_to == other.orders[home].only_to and every later in minute..=high_water {
        rules.is_in_time(orders, later) == rules.is_in_time(other.orders[home], later)
      }
    }
}

// The drill with this work added or taken away. It fails with an Objection.
pub fn Drill.toggled(self, work: Work, minute: Minute) -> Drill {
  var works = @works
  works.toggle(work)
  @revised(works, minute)
}

// The drill with these orders in place of the neighborhood's. It fails with an Objection.
pub fn Drill.ordered(self, home: PlaceId, orders: Orders, minute: Minute) -> Drill {
  var works = @works
  works.give(home, orders)
  @revised(works, minute)
}

// The drill with the surge switched on or off.
pub fn Drill.with_sea(self, sea: Sea, minute: Minute) -> Drill {
  claim result.works.sea == sea
  claim identical(result.works.all, @works.all) and identical(result.works.orders, @works.orders)
  claim if sea == :usual { result.revised_at == minute }

  var works = @works
  works.set_sea(sea)
  @revised(works, minute)
}

pub fn Drill.without_a_plan(self) -> Int { @plan.unplanned.sum() }

// What a tap on a road does. It takes down a causeway, and puts a one-way road back as it was. Any
// other road becomes one-way in its busier direction, or uphill if neither is busier.
pub fn Drill.work_on_road(self, id: Size) -> Work {
  road = @roads[id]
  if road.grade == :causeway { return :causeway(road.start, road.end) }
  if @works.one_way_toward(id) is some(toward) { return :one_way(id, toward) }

  (out, back) = (@plan.logs[id * 2].entering.sum(), @plan.logs[id * 2 + 1].entering.sum())
  is_uphill = @island.sites[road.end].height > @island.sites[road.start].height
  :one_way(id, if out > back or (out == back and is_uphill) { road.end } else { road.start })
}

// The causeway that could join two sites, or none if they're joined already.
pub fn Drill.causeway_between(self, a: PlaceId, b: PlaceId) -> Work? {
  if a == b or @roads.any(road => road.joins(a, b)) { return none }
  :causeway(a, b)
}

// `along` runs from 0 at the lane's start to 1 at its end.
pub fn Drill.point_on_lane(self, lane: LaneId, along: F32) -> Vec2 {
  is_right = lane % 2 == 0
  @roads[lane / 2].point_on_lane(if is_right { along } else { 1 - along }, is_right)
}
