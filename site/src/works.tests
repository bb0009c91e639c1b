import shading { vec2 }
import ./samples {
  beacon_hill, dunlin, each_chart, gorse_knoll_junction, holmsea, kestrel_tor_junction, mussel_row,
  raven_law, reedham, samphire, samphire_junction, windmill_top, withy_cross,
}
import ./sites { Site }

// An island whose sites 2, 3 and 4 are 3 km, 2.1 km and 2 km from site 1, with no road to it.
fn no_works() -> Works {
  var island = Island(1)
  for id, at in [vec2(9, 9), vec2(0, 0), vec2(18, -24), vec2(-21, 0), vec2(0, 20)] {
    island.sites[id] = Site { kind: :hilltop, at, height: 9 }
  }

  island.roads.retain(road => road.end > 4)
  Works(Frozen.of(island))
}

test "each allowance can be spent exactly, and is given back when a work is taken away" {
  var works = no_works()
  ends = works.island.roads.map(road => road.end)
  for hilltop in [1, 4] { works.toggle(:shelter(hilltop)) }
  for road in 0..6 { works.toggle(:one_way(road, ends[road])) }
  works.toggle(:causeway(1, 2))
  expect works.toggle(:shelter(2)) fails Objection.shelters
  expect works.toggle(:one_way(6, ends[6])) fails Objection.reversals
  expect works.toggle(:causeway(1, 3)) fails Objection.causeway
  works.toggle(:causeway(1, 4))

  for work in [Work.shelter(1), :one_way(3, ends[3]), :causeway(1, 2)] { works.toggle(work) }
  expect (works.shelters_left(), works.reversals_left(), works.meters_left()) == (1, 1, 3000)
  expect (works.one_way_toward(3), works.one_way_toward(4)) == (none, some(ends[4]))
}

test "every causeway is charged for all that's built, and for less than 100 meters more" {
  works = Works(Frozen.of(Island(each_chart().seed)))
  for start in 0..works.island.sites.size {
    for end in 0..works.island.sites.size {
      if start == end { continue }
      built = roads.causeway(works.island.sites, start, end).length() * 100
      expect 0 <= F32(works.meters_of(:causeway(start, end))) - built < 100
    }
  }
}

test "a causeway of 5,046 meters is more than the class can afford" {
  var works = Works(holmsea().island)
  expect roads.causeway(works.island.sites, kestrel_tor_junction, gorse_knoll_junction).length()
    > 50.4
  expect works.toggle(
    :causeway(kestrel_tor_junction, gorse_knoll_junction)
  ) fails Objection.causeway
}

test "a work that makes no sense where it is, or doubles another, is refused" {
  var works = Works(holmsea().island)
  (road, other_road) = (0, 1)
  (start, end) = (works.island.roads[road].start, works.island.roads[road].end)
  works.toggle(:causeway(reedham, windmill_top))
  works.toggle(:one_way(road, start))

  // The junction floods at 18:41, and Beacon Hill's shelter is always open.
  work = each(
    Work.shelter(samphire_junction),
    :shelter(beacon_hill),
    :causeway(windmill_top, reedham),
    :causeway(withy_cross, withy_cross),
    :causeway(start, end),
    :one_way(road, end),
    :one_way(other_road, samphire_junction),
  )
  expect works.toggle(work) fails _
}

test "a neighborhood may wait from 18:01 to 20:59, and be sent to any open shelter, and no more" {
  var works = Works(holmsea().island)
  for until in [1, 179] {
    works.give(dunlin, Orders { wait_until: until, only_to: beacon_hill })
  }

  (home, orders) = each(
    (dunlin, Orders { wait_until: 0 }),
    (dunlin, Orders { wait_until: 180 }),
    (dunlin, Orders { only_to: raven_law }),
    (dunlin, Orders { only_to: mussel_row }),
    (dunlin, Orders { only_to: -1 }),
    (beacon_hill, Orders { wait_until: 20 }),
    (samphire_junction, Orders { wait_until: 20 }),
    (99, Orders { wait_until: 20 }),
  )
  expect works.give(home, orders) fails Objection.order
}

test "closing a shelter lifts the orders to go there, and leaves the rest" {
  var works = Works(holmsea().island)
  works.toggle(:shelter(raven_law))
  works.give(dunlin, Orders { wait_until: 20, only_to: raven_law })
  works.give(mussel_row, Orders { only_to: beacon_hill })
  for _ in 0..2 {
    works.toggle(:shelter(raven_law))
    expect works.orders[dunlin] == Orders { wait_until: 20 }
    expect works.orders[mussel_row] == Orders { only_to: beacon_hill }
  }
}

test "a saved order that can't be given is left out, even beside one that can" {
  saved = Map.of(
    [
      (dunlin, Orders { wait_until: 20, only_to: raven_law }),
      (mussel_row, Orders { only_to: raven_law }),
      (samphire, Orders { wait_until: -5, only_to: beacon_hill }),
      (-1, Orders { wait_until: 20 }),
      (beacon_hill, Orders { wait_until: 20 }),
    ],
    pair => pair,
  )
  given = Works.restored(holmsea().island, [], saved).orders_given()
  expect given.map((home, orders) => (home, orders))
    == [(samphire, Orders { only_to: beacon_hill }), (dunlin, Orders { wait_until: 20 })]
}
