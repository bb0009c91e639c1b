// Searches of the network. They only propose, since the plan checks whatever is booked.
import ./network { Group, Lane, LaneId, Leg, Minute, Network, PlaceId, high_water }
import ./orders { Orders }
import ./plan { Plan }
import ./rules {
  can_escape, can_take, departure, entrance, exit, follows_the_signs, start_of, end_of, has_room,
  is_flooded, is_open, is_stuck, never_doubles_back, is_unbroken, bound_for, follows_its_orders,
  is_allowed,
}

part proofs/routes

// For each place, the first minute at which it's too late to set out for any open shelter that it
// may go to, even on empty roads, or at which all of its homes have flooded.
pub fn cut_off_minutes(network: Network) -> List<Minute> {
  claim result.size == network.places.size
  claim every id, place in network.places {
    every minute in 0..=high_water {
      (minute < result[id])
        == (not is_flooded(place, minute) and can_escape(network, place.orders.only_to, id, minute))
    }
  }

  claim never panics
  claim terminates

  for_any_shelter = too_late_for(network, Orders {})
  List.filled_by(network.places.size, id => {
    place = network.places[id]
    too_late = if place.orders.only_to is none {
      for_any_shelter[id]
    } else {
      too_late_for(network, place.orders)[id]
    }

    min(too_late, place.floods_at())
  })
}

// For each place, the first minute at which it has no dry way to a shelter that these orders allow.
fn too_late_for(network: Network, orders: Orders) -> List<Minute> {
  claim result.size == network.places.size
  claim every id in 0..result.size {
    every minute in 0..=high_water {
      (minute < result[id]) == can_escape(network, orders.only_to, id, minute)
    }
  }

  claim never panics
  claim terminates

  var cut_off: List<Minute> = List.filled_by(network.places.size, id => {
    if network.places[id].beds > 0 and orders.may_end_at(id) { high_water } else { 0 }
  })

  var is_changing = true
  while is_changing {
    // The times are never too late.
    invariant is_never_late(network, orders.only_to, cut_off)

    // Once a pass changes nothing, they aren't too early either.
    invariant is_changing or every lane in network.lanes { allows_for(cut_off, lane) }
    decreases high_water * cut_off.size - cut_off.sum() + (if is_changing { 1 } else { 0 })

    is_changing = false
    for k, lane in network.lanes {
      invariant is_changing or every done in network.lanes[..k] { allows_for(cut_off, done) }

      (from, to) = (lane.entrance(lane.is_reversed), lane.exit(lane.is_reversed))
      too_late = min(lane.floods_at, cut_off[to]) - lane.minutes
      if too_late > cut_off[from] { (cut_off[from], is_changing) = (too_late, true) }
    }
  }

  prove every id in 0..cut_off.size {
    every minute in 0..=high_water {
      if can_escape(network, orders.only_to, id, minute) { minute < cut_off[id] }
    }
  } by {
    is_never_early(network, orders.only_to, cut_off, id, minute)
  }

  cut_off
}

// A place is never called cut off while a group could still be booked from it.
pub proof fn nobody_leaves_once_cut_off(network: Network, groups: [Group], group: Group) {
  require can_take(network, groups, group),
    follows_the_signs(network, group.legs),
    follows_its_orders(network, group)

  claim departure(group) < cut_off_minutes(network)[group.home]

  bookable_groups_escape(network, groups, group, 0)
}

// The lanes that lead out of each place.
pub type Signposts { exits: List<List<LaneId>> }

pub spec fn Signposts.are_for(self, network: Network) -> Bool {
  @exits.size == network.places.size
    and every place, lanes in @exits {
      every id in lanes {
        id < network.lanes.size and entrance(network.lanes[id]) == place
      }
    }
    and every id, lane in network.lanes { @exits[entrance(lane)].has(id) }
}

pub fn Signposts.new(network: Network) -> Signposts {
  claim result.are_for(network)

  var exits = List.filled(network.places.size, List<LaneId>())
  for id, lane in network.lanes { exits[lane.entrance(lane.is_reversed)].push(id) }
  Signposts { exits }
}

pub data Route { shelter: PlaceId, legs: List<Leg> }

// Whether one more person could take this route, leaving this home in this minute.
pub spec fn Route.is_free(self, plan: Plan, home: Int, leaves_at: Int) -> Bool {
  is_unbroken(plan.network, home, @legs, @shelter)
    and @legs[0].enters == leaves_at
    and bound_for(plan.groups, @shelter) < plan.network.places[@shelter].beds
    and every leg in @legs { is_open(plan.network, plan.groups, leg) }
}

// A quick way to a free bed that the home's orders allow, for someone who leaves in this minute,
// along lanes that have room and stay dry. This is Dijkstra's search, so it gets to each place as
// soon as it can, and only once.
pub fn Signposts.quickest(self, plan: Plan, home: PlaceId, leaves_at: Minute) -> Route? {
  proved require @are_for(plan.network), home < plan.network.places.size
  claim if result is some(route) {
    route.is_free(plan, home, leaves_at)
      and is_allowed(plan.network.places[home].orders.only_to, route.shelter)
  }

  claim never panics
  claim terminates

  orders = plan.network.places[home].orders
  var reached_by: List<Leg?> = List.filled(@exits.size, none)
  var frontier = Heap<Arrival>()
  frontier.push(Arrival { place: home, minute: leaves_at }, is_sooner)
  spec var now = leaves_at
  while frontier.pop(is_sooner) is some(arrival) {
    invariant is_heap(frontier.items(), is_sooner)
    invariant is_tree(plan, reached_by, home, leaves_at, now)
    invariant is_frontier(frontier.items(), reached_by, home, leaves_at, now)
    decreases (reached_by.sum(minute_of), frontier.size)

    if reached_by[arrival.place] is some(best) and best.exits < arrival.minute { continue }
    spec now = arrival.minute
    if arrival.place != home and plan.has_bed_at(arrival.place, orders) {
      return retrace(plan, reached_by, home, leaves_at, arrival.place)
    }

    spec (total, waiting) = (reached_by.sum(minute_of), frontier.size)
    for lane in @exits[arrival.place] {
      invariant is_heap(frontier.items(), is_sooner)
      invariant is_tree(plan, reached_by, home, leaves_at, now)
      invariant is_frontier(frontier.items(), reached_by, home, leaves_at, now)
      invariant time_at(reached_by, home, leaves_at, arrival.place) == now
      invariant reached_by.sum(minute_of) < total
        or (reached_by.sum(minute_of) == total and frontier.size == waiting)

      (next, minutes) = (plan.network.leads_to(lane), plan.network.lanes[lane].minutes)
      if next == home
          or (reached_by[next] is some(best) and best.exits - arrival.minute <= minutes) {
        continue
      }

      leg = open_leg(plan, lane, arrival.minute) else continue
      reached_by[next] = leg
      frontier.push(Arrival { place: next, minute: leg.exits }, is_sooner)
    }
  }

  none
}

// Nobody waits on the way, so a lane that's full when `quickest` gets to it may have room for those
// who come by a slower road. This tries every route that passes no place twice.
pub fn Signposts.detour(self, plan: Plan, home: PlaceId, leaves_at: Minute) -> Route? {
  proved require @are_for(plan.network), home < plan.network.places.size
  claim if result is some(route) {
    route.is_free(plan, home, leaves_at)
      and is_allowed(plan.network.places[home].orders.only_to, route.shelter)
  }

  claim result is not none or is_stuck(plan.network, plan.groups, home, leaves_at)
  claim never panics except ["deep recursion"]
  claim terminates

  var passed = List<PlaceId>()
  found = @onward(plan, plan.network.places[home].orders, home, leaves_at, edit passed)
  proof dead_ends_are_stuck(plan.network, plan.groups, home, leaves_at)
  found
}

fn Signposts.onward(
  self,
  plan: Plan,
  orders: Orders,
  place: PlaceId,
  minute: Minute,
  edit passed: List<PlaceId>,
) -> Route? {
  proved require @are_for(plan.network), place < plan.network.places.size
  decreases high_water - minute
  claim if result is some(route) {
    route.is_free(plan, place, minute) and is_allowed(orders.only_to, route.shelter)
  }

  claim if result is none {
    passed == old passed
      and not leads_on(plan.network, plan.groups, orders.only_to, place, minute, old passed)
  }

  claim never panics except ["deep recursion"]
  claim terminates

  passed.push(place)
  for k, lane in @exits[place] {
    invariant passed == old passed + [place]
    invariant every tried in @exits[place][..k] {
      not is_way_on(plan.network, plan.groups, orders.only_to, tried, minute, passed)
    }

    next = plan.network.leads_to(lane)
    if passed.has(next) { continue }
    leg = open_leg(plan, lane, minute) else continue
    if plan.has_bed_at(next, orders) { return Route { shelter: next, legs: [leg] } }
    rest = @onward(plan, orders, next, leg.exits, edit passed) else continue
    return Route { shelter: rest.shelter, legs: [leg] + rest.legs }
  }

  _ = passed.pop()
  none
}

data Arrival { place: PlaceId, minute: Minute }

fn is_sooner(a: Arrival, b: Arrival) -> Bool { a.minute < b.minute }

fn open_leg(plan: Plan, id: LaneId, enters: Minute) -> Leg? {
  proved require id < plan.network.lanes.size
  claim (result is not none) == is_passable(plan.network, plan.groups, id, enters)
  claim if result is some(leg) {
    leg.lane == id and leg.enters == enters and is_open(plan.network, plan.groups, leg)
  }

  lane = plan.network.lanes[id]
  if lane.minutes >= lane.floods_at - enters { return none }
  leg = Leg { lane: id, is_reversed: lane.is_reversed, enters, exits: enters + lane.minutes }
  if plan.room_on(leg) > 0 { leg } else { none }
}

fn retrace(
  plan: Plan,
  reached_by: [Leg?],
  home: PlaceId,
  leaves_at: Minute,
  shelter: PlaceId,
) -> Route {
  proved require is_tree(plan, reached_by, home, leaves_at, high_water)
  proved require shelter < reached_by.size and reached_by[shelter] is not none
  claim result.shelter == shelter and is_unbroken(plan.network, home, result.legs, shelter)
  claim result.legs[0].enters == leaves_at
    and result.legs[result.legs.size - 1].exits == minute_of(reached_by[shelter])
  claim every leg in result.legs { is_open(plan.network, plan.groups, leg) }

  var legs = List<Leg>(), place = shelter
  while reached_by[place] is some(leg) {
    invariant place < reached_by.size and time_at(reached_by, home, leaves_at, place) <= high_water
    invariant every one in legs { is_open(plan.network, plan.groups, one) }
    invariant if legs.is_empty() {
      place == shelter
    } else {
      is_unbroken(plan.network, place, legs, shelter)
        and legs[0].enters == time_at(reached_by, home, leaves_at, place)
        and legs[legs.size - 1].exits == minute_of(reached_by[shelter])
    }

    decreases time_at(reached_by, home, leaves_at, place)

    legs.insert(0, leg)
    place = plan.network.entrance_of(leg)
  }

  Route { shelter, legs }
}
