// What the class can do to the island, and how much of each it can afford.
import json { Json }
import ./island { Island, standing_shelters }
import ./network { PlaceId, high_water }
import ./orders { Orders, first_wait, last_wait }
import ./roads
import ./tide { Sea }

pub const most_shelters = 2
pub const most_reversals = 6
pub const most_causeway_meters = 5000

// A road that's one-way has had its inbound lane reversed, so that both lead `toward` one end.
pub type Work =
  | shelter(hilltop: PlaceId)
  | one_way(road: Size, toward: PlaceId)
  | causeway(start: PlaceId, end: PlaceId)

pub Work is Json

pub table Objection | message: Str {
  shelters          | "There's no staff for another shelter."
  reversals         | "There's no crew for another lane."
  causeway          | "There isn't enough causeway left."
  place             | "That can't go there."
  order             | "That order can't be given."
}

// The works on one island. Causeways are measured on it, so no caller is trusted for a length.
// `orders` has each site's. It and `sea` are kept here so that whatever keeps or undoes works does
// so for all three.
pub type Works {
  pub readonly island: Frozen<Island>,
  pub readonly all: List<Work>,
  pub readonly orders: List<Orders>,
  pub readonly sea: Sea,
}
  // The class never has more than it can afford.
  claim are_affordable(@island, @all)
  // Each work makes sense where it is, and has its hilltop, its road or its two ends to itself.
  claim every k, work in @all {
    belongs_on(@island, work) and every earlier in @all[..k] { not overlap(earlier, work) }
  }
  // Only a neighborhood has orders. A wait ends within the drill, and nobody is sent to a closed
  // shelter.
  claim @orders.size == @island.sites.size
  claim every home, orders in @orders { can_be_given(@island, @all, home, orders) }

// This counts for itself, and not with the code's helpers, so that no one slip can change both.
spec fn are_affordable(island: Island, all: [Work]) -> Bool {
  all.count(work => work is :shelter(_)) <= most_shelters
    and all.count(work => work is :one_way(_, _)) <= most_reversals
    and all.sum(work => length_of(island, work)) <= most_causeway_meters
}

spec fn length_of(island: Island, work: Work) -> Int {
  claim result >= 0

  if work is :causeway(start, end) and max(start, end) < island.sites.size {
    roads.causeway_meters(island.sites[start].at, island.sites[end].at)
  } else {
    0
  }
}

spec fn can_be_given(island: Island, all: [Work], home: Int, orders: Orders) -> Bool {
  0 <= home < island.sites.size
    and (orders == Orders {} or island.sites[home].kind == :neighborhood)
    and (if orders.wait_until is some(until) { 0 < until < high_water } else { true })
    and (if orders.only_to is some(shelter) {
      0 <= shelter < island.sites.size
        and (standing_shelters.has(shelter) or all.has(:shelter(shelter)))
    } else {
      true
    })
}

fn belongs_on(island: Island, work: Work) -> Bool {
  match work {
    :shelter(hilltop) => island.has_spare_shelter(hilltop)
    :one_way(id, toward) =>
      island.roads.get(id) is some(road) and (toward == road.start or toward == road.end)
    :causeway(start, end) => start != end
      and max(start, end) < island.sites.size
      and not island.roads.any(road => road.joins(start, end))
  }
}

fn overlap(one: Work, other: Work) -> Bool {
  match (one, other) {
    (:one_way(road, _), :one_way(other_road, _)) => road == other_road
    (:causeway(start, end), _) => other == one or other == :causeway(end, start)
    else => other == one
  }
}

fn is_shelter(work: Work) -> Bool { work is :shelter(_) }

fn is_one_way(work: Work) -> Bool { work is :one_way(_, _) }

pub fn Works.new(take island: Frozen<Island>) -> Works {
  claim identical(result.island, old island) and result.all.is_empty() and result.sea == :usual
  claim every orders in result.orders { orders == Orders {} }

  Works { orders: List.filled(island.sites.size, Orders {}), island, all: [], sea: :usual }
}

// Builds a save again. Anyone could have written it, so what can't be built or given is left out.
pub fn Works.restored(
  take island: Frozen<Island>,
  saved: [Work],
  orders: Map<Int, Orders> = Map(),
  sea: Sea = :usual,
) -> Works {
  var works = Works(island)
  works.set_sea(sea)
  for work in saved {
    if not works.all.has(work) {
      works.toggle(work) catch _ { continue }
    }
  }

  for home, both in orders {
    for kept in [both, Orders { ..both, only_to: none }, Orders { ..both, wait_until: none }] {
      works.give(home, kept) catch _ { continue }
      break
    }
  }

  works
}

// Whether the class has done the same to one island in both.
pub fn Works.is_same_as(self, other: Works) -> Bool {
  @all == other.all and @orders == other.orders and @sea == other.sea
}

// Whether there's nothing for Clear to take away.
pub fn Works.is_bare(self) -> Bool { @is_same_as(Works(@island)) }

// The orders of just the neighborhoods that have any.
pub fn Works.orders_given(self) -> Map<Int, Orders> {
  var given = Map<Int, Orders>()
  for home, orders in @orders {
    if not orders.is_empty() { given[home] = orders }
  }

  given
}

// How much of the causeway allowance a work takes.
pub fn Works.meters_of(self, work: Work) -> Size {
  claim result == length_of(@island, work)

  :causeway(start, end) = work else return 0
  roads.causeway_meters(@island.sites[start].at, @island.sites[end].at)
}

pub fn Works.shelters_left(self) -> Size { most_shelters - @all.count(is_shelter) }

pub fn Works.reversals_left(self) -> Size { most_reversals - @all.count(is_one_way) }

pub fn Works.meters_left(self) -> Size {
  claim result == most_causeway_meters - @all.sum(work => length_of(@island, work))

  most_causeway_meters - @all.sum(work => @meters_of(work))
}

// Takes the work away if it's there. Otherwise adds it, or fails with an Objection. Closing a
// shelter lifts the orders to go there.
pub fn Works.toggle(edit self, work: Work) {
  spec is_there = old @all.has(work)
  spec has_a_place = belongs_on(old @island, work)
    and every other in old @all { not overlap(other, work) }
  claim succeeds == (is_there or (has_a_place and are_affordable(@island, old @all + [work])))
  claim if fails { identical(self, old self) }
  claim if is_there { @all == old @all.filter(other => other != work) }
  claim if succeeds and not is_there { @all == old @all + [work] }
  claim identical(@island, old @island) and @sea == old @sea
  claim every home, was in old @orders {
    @orders[home].wait_until == was.wait_until
      and @orders[home].only_to
        == (if is_there and work is :shelter(hilltop) and was.only_to == hilltop {
          none
        } else {
          was.only_to
        })
  }

  if @all.find(work) is some(k) {
    _ = @all.remove(k)
    if work is :shelter(hilltop) {
      for edit orders in @orders {
        if orders.only_to == hilltop { orders.only_to = none }
      }
    }

    return
  }

  if not belongs_on(@island, work) or @all.any(other => overlap(other, work)) {
    fail Objection.place
  }

  if is_shelter(work) and @shelters_left() == 0 { fail Objection.shelters }
  if is_one_way(work) and @reversals_left() == 0 { fail Objection.reversals }
  if @meters_of(work) > @meters_left() { fail Objection.causeway }
  @all.push(work)
}

// Puts these orders in place of the ones that a neighborhood had, or fails with an Objection.
pub fn Works.give(edit self, home: Int, orders: Orders) {
  claim succeeds == can_be_given(old @island, old @all, home, orders)
  claim if fails { identical(self, old self) }
  claim if succeeds {
    every id, was in old @orders {
      @orders[id] == (if id == home { orders } else { was })
    }
  }

  // Orders use no allowance.
  claim identical(@island, old @island) and identical(@all, old @all) and @sea == old @sea

  site = @island.sites.get(home) else fail Objection.order
  if site.kind != :neighborhood and not orders.is_empty() { fail Objection.order }
  if orders.wait_until is some(until) and not (first_wait <= until <= last_wait) {
    fail Objection.order
  }

  if orders.only_to is some(shelter) and not @is_open(shelter) { fail Objection.order }
  @orders[home] = orders
}

pub fn Works.set_sea(edit self, sea: Sea) {
  // It uses no allowance, and never takes away or changes a work or an order.
  claim @sea == sea
  claim identical(@island, old @island)
    and identical(@all, old @all)
    and identical(@orders, old @orders)

  @sea = sea
}

pub fn Works.is_open(self, shelter: Int) -> Bool {
  0 <= shelter < @island.sites.size
    and (standing_shelters.has(shelter) or @all.has(:shelter(shelter)))
}

// The end that a road leads to, if it's been made one-way.
pub fn Works.one_way_toward(self, road: Size) -> PlaceId? {
  claim every toward: PlaceId { (result == toward) == @all.has(:one_way(road, toward)) }

  for work in @all {
    if work is :one_way(reversed, toward) and reversed == road { return toward }
  }

  none
}
