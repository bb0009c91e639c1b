// What the class can do to the island, and how much of each it can afford.
import ./network { PlaceId }

pub const most_shelters = 2
pub const most_reversals = 6
pub const most_causeway_meters = 5000

// A road that's one-way has had its inbound lane reversed, so that both lead `toward` one end.
pub type Work =
  | shelter(hilltop: PlaceId)
  | one_way(road: Size, toward: PlaceId)
  | causeway(start: PlaceId, end: PlaceId, meters: Size)

pub table Shortage | message: Str {
  shelters         | "There's no staff for another shelter."
  reversals        | "There's no crew for another lane."
  causeway         | "There isn't enough causeway left."
}

// The class never has more than it can afford.
pub type Works { pub readonly all: List<Work> }
  claim @all.count(is_shelter) <= most_shelters and @all.count(is_one_way) <= most_reversals
  claim @all.sum(meters_of) <= most_causeway_meters

fn is_shelter(work: Work) -> Bool { work is :shelter(_) }

fn is_one_way(work: Work) -> Bool { work is :one_way(_, _) }

fn meters_of(work: Work) -> Size {
  if work is :causeway(_, _, meters) { meters } else { 0 }
}

pub fn Works.new() -> Works { Works { all: [] } }

pub fn Works.shelters_left(self) -> Size { most_shelters - @all.count(is_shelter) }

pub fn Works.reversals_left(self) -> Size { most_reversals - @all.count(is_one_way) }

pub fn Works.meters_left(self) -> Size { most_causeway_meters - @all.sum(meters_of) }

// Takes the work away if it's there. Otherwise adds it, or fails with a Shortage.
pub fn Works.toggle(edit self, work: Work) {
  claim if fails { identical(self, old self) }
  claim if old @all.has(work) { succeeds and @all.size == old @all.size - 1 }
  claim if succeeds and not old @all.has(work) { @all == old @all + [work] }

  if @all.find(work) is some(k) {
    _ = @all.remove(k)
    return
  }

  if is_shelter(work) and @shelters_left() == 0 { fail Shortage.shelters }
  if is_one_way(work) and @reversals_left() == 0 { fail Shortage.reversals }
  if meters_of(work) > @meters_left() { fail Shortage.causeway }
  @all.push(work)
}

// The end that a road leads to, if it's been made one-way.
pub fn Works.one_way_toward(self, road: Size) -> PlaceId? {
  for work in @all {
    if work is :one_way(reversed, toward) and reversed == road { return toward }
  }

  none
}
