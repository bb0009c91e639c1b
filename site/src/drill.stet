// One run of the evacuation: an island, what the class has done to it, and the plan that results.
import shading { Vec2 }
import ./draft { Draft }
import ./island { Island }
import ./layout
import ./network { Lane, LaneId, Minute, Network, PlaceId, high_water }
import ./orders { Orders }
import ./plan { Plan }
import ./roads { Road }
import ./rules {
  bind_alike, departure, end_of, gone_before, is_same_trip, is_spared, is_stuck, follows_its_orders,
}
import ./tide { Sea }
import ./works { Work, Works }

part proofs/drill

// `roads` includes the causeways. Groups that leave before `revised_at` were booked before the
// latest change. The plan's bookings are those of `draft`. `draft_for_undo` is the one that stood
// before the minute in which that was made, so that undoing the minute's changes can go back to it.
pub type Drill {
  pub readonly island: Frozen<Island>,
  pub readonly works: Works,
  pub readonly roads: List<Road>,
  pub readonly plan: Plan,
  pub readonly revised_at: Minute,
  draft: Frozen<Draft>,
  draft_for_undo: Frozen<Draft>,
}
  claim @plan.groups == @draft.plan.groups
  claim @draft.from <= @revised_at and bind_alike(@draft.plan.network, @plan.network, @revised_at)
  // The plan and the roads that are drawn are those of the works that the class has now.
  claim identical(@island, @works.island) and identical(@roads, layout.roads_of(@works))
  claim layout.network_of(@works) returns _
  claim @plan.network == layout.network_of(@works)
  claim @plan.network.places.size == @works.orders.size
    and every id, place in @plan.network.places { place.orders == @works.orders[id] }
  // Every lane that anyone drives in reverse is one of the reversals that stand now.
  claim every group in @plan.groups {
    every leg in group.legs {
      if leg.is_reversed {
        layout.is_one_way(@works, leg.lane, end_of(@plan.network, leg))
      }
    }
  }
  // Nobody who was at home at the latest change leaves before their time, or for another shelter.
  claim every group in @plan.groups {
    if departure(group) >= @revised_at { follows_its_orders(@plan.network, group) }
  }
  // Nobody is left without a plan who could still be booked, within their orders.
  claim every home in 0..@plan.network.places.size {
    every minute in @revised_at..=high_water { is_stuck(@plan.network, @plan.groups, home, minute) }
  }

pub fn Drill.new(take island: Island) -> Drill { Drill.of_works(Works(Frozen.of(island))) }

// A drill in which these works stand from the siren.
pub fn Drill.of_works(take works: Works) -> Drill {
  network = layout.network_of(works)
  draft = Frozen.of(Draft(Plan(network), 0))
  Drill.of_draft(draft, draft, works, network, 0)
}

// A drill that goes by this draft from `minute` on. `network` is the one that the works make.
fn Drill.of_draft(
  take draft: Frozen<Draft>,
  take draft_for_undo: Frozen<Draft>,
  take works: Works,
  take network: Network,
  minute: Minute,
) -> Drill {
  proved require layout.network_of(works) returns _
  proved require network == layout.network_of(works), layout.is_signed_by(works, network)
  proved require network.places.size == works.orders.size
    and every id, place in network.places { place.orders == works.orders[id] }
  proved require draft.from <= minute and bind_alike(draft.plan.network, network, minute)

  Drill {
    island: works.island,
    roads: layout.roads_of(works),
    works,
    plan: draft.value.plan_for(network, minute),
    revised_at: minute,
    draft,
    draft_for_undo,
  }
}

// The drill once these works have taken effect at `minute`. It keeps its draft, starts again, goes
// back to an earlier draft or plans afresh. If it starts again, its `revised_at` is 0.
pub fn Drill.revised(self, take works: Works, minute: Minute) -> Drill {
  spec gone = gone_before(@plan.groups, minute)
  claim identical(result.works, old works)
  claim result.revised_at == minute or result.revised_at == 0

  // It only starts again if something that they need has gone.
  claim if every group in gone { is_spared(@plan.network, group, result.plan.network) } {
    result.revised_at == minute
  }

  // So a change of orders alone never starts it again, and nor does switching the surge off.
  claim if is_no_worse(old works, @works) { result.revised_at == minute }

  // Otherwise those who have left drive on as they were, and nobody else is sent in the past.
  spec still_gone = gone_before(result.plan.groups, minute)
  claim if result.revised_at == minute {
    still_gone.size == gone.size and every k, group in gone {
      is_same_trip(@plan.network, group, result.plan.network, still_gone[k])
    }
  }

  // A wait that's over binds nobody, so giving, changing or lifting one changes nobody's plan.
  claim if minute >= @revised_at and differ_in_past_waits(@works, old works, minute) {
    result.plan.groups == @plan.groups
  }

  // Undo is exact, since a minute's first change keeps the draft that it replaces, and a change
  // that puts things back goes back to that.
  claim if result.revised_at == minute and minute > 0 { keeps_the_way_back(self, result, minute) }

  network = layout.network_of(works)
  proof some_changes_are_harmless(self, works, minute)

  // Keep the draft, if the change binds nobody.
  if @draft.value.serves(network, minute) {
    return Drill.of_draft(@draft, @draft_for_undo, works, network, minute)
  }

  // Start again, if those who have left need something that has gone.
  under_way = @plan.revised(network, minute) catch _ { return Drill.of_works(works) }

  // Go back to the draft that the minute began with, if things are as they were then.
  earlier = @draft_before(minute)
  if earlier.value.serves(network, minute) and earlier.value.has_sent(under_way.groups, minute) {
    return Drill.of_draft(earlier, earlier, works, network, minute)
  }

  // Otherwise plan afresh for those who are still at home.
  Drill.of_draft(Frozen.of(Draft(under_way, minute)), earlier, works, network, minute)
}

// The draft that stood when this minute began. Those that are made during it needn't be kept. Each
// comes out the same again, since the same groups have left.
fn Drill.draft_before(self, minute: Minute) -> Frozen<Draft> {
  if @draft.from == minute { @draft_for_undo } else { @draft }
}

spec fn is_no_worse(after: Works, before: Works) -> Bool {
  identical(after.island, before.island)
    and identical(after.all, before.all)
    and (after.sea == before.sea or after.sea == :usual)
}

spec fn differ_in_past_waits(one: Works, other: Works, minute: Int) -> Bool {
  identical(one.island, other.island)
    and identical(one.all, other.all)
    and one.sea == other.sea
    and every home, orders in one.orders { rules.are_alike(orders, other.orders[home], minute) }
}

// Undoing a minute's first change brings back the very plan, unless the drill starts again.
pub proof fn undo_brings_back_the_plan(drill: Drill, works: Works, minute: Minute) {
  require drill.revised_at < minute
  require every id in 0..drill.plan.network.lanes.size { rules.has_no_twin(drill.plan.network, id) }

  claim if drill.revised(works, minute) returns changed
      and changed.revised(drill.works, minute) returns undone {
    if changed.revised_at == minute and undone.revised_at == minute {
      undone.plan.groups == drill.plan.groups
    }
  }

  if drill.revised(works, minute) returns changed
      and changed.revised(drill.works, minute) returns undone {
    if changed.revised_at == minute and undone.revised_at == minute {
      there_and_back(drill.plan, changed.plan, undone.plan, minute)
    }
  }
}

// The drill with this work added or taken away. It fails with an Objection.
pub fn Drill.toggled(self, work: Work, minute: Minute) -> Drill {
  var works = @works
  works.toggle(work)
  @revised(works, minute)
}

// The drill with these orders in place of the neighborhood's. It fails with an Objection.
pub fn Drill.ordered(self, home: PlaceId, orders: Orders, minute: Minute) -> Drill {
  var works = @works
  works.give(home, orders)
  @revised(works, minute)
}

// The drill with the surge switched on or off.
pub fn Drill.with_sea(self, sea: Sea, minute: Minute) -> Drill {
  claim result.works.sea == sea
  claim identical(result.works.all, @works.all) and identical(result.works.orders, @works.orders)
  claim if sea == :usual { result.revised_at == minute }

  var works = @works
  works.set_sea(sea)
  @revised(works, minute)
}

pub fn Drill.without_a_plan(self) -> Int { @plan.unplanned.sum() }

// How many people the planner booked on a detour, when it last planned.
pub fn Drill.on_detours(self) -> Int { @draft.on_detours }

// What a tap on a road does. It takes down a causeway, and puts a one-way road back as it was. Any
// other road becomes one-way in its busier direction, or uphill if neither is busier.
pub fn Drill.work_on_road(self, id: Size) -> Work {
  road = @roads[id]
  if road.grade == :causeway { return :causeway(road.start, road.end) }
  if @works.one_way_toward(id) is some(toward) { return :one_way(id, toward) }

  (out_lane, back_lane) = layout.lanes_of(id)
  (out, back) = (@plan.logs[out_lane].entering.sum(), @plan.logs[back_lane].entering.sum())
  is_uphill = @island.sites[road.end].height > @island.sites[road.start].height
  :one_way(id, if out > back or (out == back and is_uphill) { road.end } else { road.start })
}

// The causeway that could join two sites, or none if they're joined already.
pub fn Drill.causeway_between(self, a: PlaceId, b: PlaceId) -> Work? {
  if a == b or @roads.any(road => road.joins(a, b)) { return none }
  :causeway(a, b)
}

// `along` runs from 0 at the lane's start to 1 at its end.
pub fn Drill.point_on_lane(self, lane: LaneId, along: F32) -> Vec2 {
  is_right = layout.leads_out(lane)
  @roads[layout.road_of(lane)].point_on_lane(if is_right { along } else { 1 - along }, is_right)
}
