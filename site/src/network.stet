// The island as the rules see it: places, the lanes between them, and the groups that travel.
// Everything here is a whole number of people or of minutes.
import ./orders { Orders }
import ./rules

// Minutes count from the siren, and the tide is at its highest at this one.
pub const high_water = 180

pub type Minute = Int where 0 <= it <= high_water
pub type DrivingTime = Int where it >= 1
pub type PlaceId = Size
pub type LaneId = Size

// One home. Its people may leave in any minute before the one in which it floods.
pub data Dwelling { residents: Size, floods_at: Minute } where residents > 0

// A neighborhood has homes, lowest first, and may have orders. An open shelter has beds, and a
// junction has neither.
pub data Place { homes: List<Dwelling> = [], beds: Size = 0, orders: Orders = Orders {} }
  where every k in 1..homes.size { homes[k - 1].floods_at <= homes[k].floods_at }

pub fn Place.residents(self) -> Size { @homes.sum(home => home.residents) }

// The minute in which the last of its homes floods.
pub fn Place.floods_at(self) -> Minute { @homes.last()?.floods_at else high_water }

// How many of its homes have flooded by this minute.
pub fn Place.homes_flooded(self, minute: Minute) -> Size {
  claim result <= @homes.size
  claim every k, home in @homes { (k < result) == (home.floods_at <= minute) }

  @homes.find_where(home => minute < home.floods_at) else @homes.size
}

// For each home, how many people live in the higher ones.
pub fn Place.residents_above_each(self) -> List<Size> {
  claim result.size == @homes.size
  claim every k, people in result { people == rules.residents_above(self, k) }

  var above = List<Size>(), people = @residents()
  for k, home in @homes {
    invariant people == @homes[k..].sum(higher => higher.residents)

    people -= home.residents
    above.push(people)
  }

  above
}

// One side of a road. It takes `minutes` to drive, and `capacity` people may enter it each minute.
// It runs from `start` to `end`, or the other way while it's reversed.
pub data Lane {
  start: PlaceId,
  end: PlaceId,
  minutes: DrivingTime,
  capacity: Size,
  floods_at: Minute,
  is_reversed: Bool = false,
}

pub data Network { places: List<Place>, lanes: List<Lane> }
  where lanes.all(lane => lane.start < places.size and lane.end < places.size)

// One lane of a journey. A group files into it during the minute `enters`, and out of it during the
// minute `exits`.
pub data Leg { lane: LaneId, is_reversed: Bool, enters: Minute, exits: Minute } where enters < exits

// People who leave home in the same minute, and drive to a shelter without stopping.
pub data Group { people: Size, home: PlaceId, shelter: PlaceId, legs: List<Leg> }
  where people > 0 and legs.size > 0

pub fn Group.leaves_at(self) -> Minute { @legs[0].enters }

pub fn Group.arrives_at(self) -> Minute { @legs[@legs.size - 1].exits }

pub fn Lane.entrance(self, is_reversed: Bool) -> PlaceId {
  if is_reversed { @end } else { @start }
}

pub fn Lane.exit(self, is_reversed: Bool) -> PlaceId {
  if is_reversed { @start } else { @end }
}

// The number that another network's lane has in this one. Lanes are known by their ends, since
// their numbers shift when a causeway is taken down. If several have those ends, it keeps its own.
pub fn Network.counterpart(self, id: LaneId, lane: Lane) -> LaneId? {
  if id < @lanes.size and @lanes[id].has_ends_of(lane) { return id }
  @lanes.find_where(other => other.has_ends_of(lane))
}

fn Lane.has_ends_of(self, other: Lane) -> Bool { @start == other.start and @end == other.end }

// Whether the group's legs are real lanes, which lead from its home to its shelter with no gap in
// place or in time.
pub fn Network.is_journey(self, group: Group) -> Bool {
  legs = group.legs
  if group.home >= @places.size or group.shelter >= @places.size { return false }
  if not legs.all(leg => @has_leg(leg)) { return false }

  @entrance_of(legs[0]) == group.home
    and @exit_of(legs[legs.size - 1]) == group.shelter
    and every k in 1..legs.size { @follows(legs[k - 1], legs[k]) }
}

fn Network.has_leg(self, leg: Leg) -> Bool {
  leg.lane < @lanes.size and leg.exits - leg.enters == @lanes[leg.lane].minutes
}

fn Network.follows(self, earlier: Leg, later: Leg) -> Bool {
  later.enters == earlier.exits and @entrance_of(later) == @exit_of(earlier)
}

pub fn Network.entrance_of(self, leg: Leg) -> PlaceId { @lanes[leg.lane].entrance(leg.is_reversed) }

pub fn Network.exit_of(self, leg: Leg) -> PlaceId { @lanes[leg.lane].exit(leg.is_reversed) }

pub fn Network.leads_to(self, id: LaneId) -> PlaceId { @lanes[id].exit(@lanes[id].is_reversed) }

// Whether the group is off each lane before the water gets there.
pub fn Network.stays_dry(self, group: Group) -> Bool {
  group.legs.all(leg => leg.exits < @lanes[leg.lane].floods_at)
}
