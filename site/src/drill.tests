import random { Rng }
import ./atlas { Chart }
import ./census
import ./doorsteps
import ./network { Group }
import ./samples {
  beacon_hill, chapel_down, drill_on, each_seed, holmsea, kestrel_tor, kestrel_tor_junction,
  netherwick, one_way_from, random_orders, raven_law, reedham, road_between, tern_quay_junction,
  windmill_top,
}

// The groups that have left home by the time that this minute begins.
fn left_before(drill: Drill, minute: Int) -> List<Group> {
  drill.plan.groups.filter(group => group.leaves_at() < minute)
}

test "sixty thousand residents are at home, moving or sheltered in every minute" {
  drill = Drill(Island(each_seed()))
  for minute in 0..=network.high_water {
    counted = census.count(drill.plan, minute)
    expect counted.at_home + counted.moving + counted.sheltered == 60_000
  }

  expect census.count(drill.plan, 0).at_home == 60_000
  expect census.count(drill.plan, 20).moving > 2000
  expect census.count(drill.plan, network.high_water).moving == 0
}

test "a reversed lane runs the same way as its partner, and a second tap restores it" {
  drill = Drill(Island(1))
  for road in 0..drill.roads.size by 5 {
    changed = drill.toggled(drill.work_on_road(road), 0)
    (one, other) = (changed.plan.network.lanes[road * 2], changed.plan.network.lanes[road * 2 + 1])
    expect one.exit(one.is_reversed) == other.exit(other.is_reversed)
    expect changed.toggled(changed.work_on_road(road), 0).plan.groups == drill.plan.groups
  }
}

test "a causeway is a new road that floods with its lower end, and a tap takes it down" {
  sea = each(Sea.usual, Sea.surge)
  drill = Drill(Island(1)).with_sea(sea, 0)
  expect drill.causeway_between(drill.roads[0].end, drill.roads[0].start) is none
  home = drill.island.neighborhoods[1].place
  expect drill.causeway_between(home, home) is none
  work = some_causeway(drill, home)
  built = drill.toggled(work, 0)
  expect built.roads.size == drill.roads.size + 1
  road = built.roads[drill.roads.size]
  lowest = min(drill.island.sites[road.start].height, drill.island.sites[road.end].height)
  expect built.plan.network.lanes[drill.roads.size * 2].floods_at == sea.floods_at(lowest)
  expect built.work_on_road(drill.roads.size) == work
  expect built.causeway_between(road.end, road.start) is none
}

fn some_causeway(drill: Drill, from: PlaceId) -> Work {
  sites = drill.island.sites
  ends =
    List.filled_by(sites.size, id => id).sorted_by(id => (sites[id].at - sites[from].at).length())
  ends.filter_map(end => drill.causeway_between(from, end))[0]
}

test "closing a shelter that people have left for starts the drill again" {
  opened = Drill(Island(1)).toggled(:shelter(windmill_top), 30)
  expect opened.plan.beds_taken[windmill_top] > 0
  expect opened.toggled(:shelter(windmill_top), 30).revised_at == 30
  expect opened.toggled(:shelter(windmill_top), 100).revised_at == 0
}

test "changes made during a drill never recall a group, or send one in the past" {
  var drill = Drill(Island(each(1, 2))), rng = random.new(each(1..=3))
  for minute in 5..100 by 8 {
    work = match rng.below(4) {
      0 => Work.shelter([kestrel_tor, chapel_down][rng.below(2)])
      1 => some_causeway(drill, rng.below(drill.island.sites.size))
      else => drill.work_on_road(rng.below(drill.roads.size))
    }

    changed = drill.toggled(work, minute) catch _ { continue }
    if changed.revised_at == 0 {
      expect drill.works.all.has(work)
      expect work is not :one_way(_, _) or reversals_used(drill, minute).has(work)
    } else {
      expect left_before(changed, minute) == left_before(drill, minute)
    }

    drill = changed
  }
}

test "taking down an unused causeway doesn't disturb the people on a later one" {
  var drill = holmsea()
  (unused, used) =
    (Work.causeway(kestrel_tor_junction, tern_quay_junction), Work.causeway(reedham, windmill_top))
  drill = drill.toggled(used, 0).toggled(unused, 30)

  // The unused one goes first, so that taking it down changes the other's lane numbers.
  var reordered = Works(drill.island)
  for work in [unused, used] { reordered.toggle(work) }
  moving = census.count(drill.plan, 30).moving
  drill = drill.revised(reordered, 30).toggled(unused, 30)
  expect drill.plan.logs[drill.island.roads.size * 2].entering[..30].sum() > 0
  expect drill.revised_at == 30 and census.count(drill.plan, 30).moving == moving
}

test "taking away a reversal that people have left for starts the drill again, across or not" {
  bare = holmsea()
  road = road_between(bare, netherwick, beacon_hill)
  reversal = Work.one_way(road, beacon_hill)
  reversed = bare.toggled(reversal, 0)
  expect reversed.plan.groups.all(
    group => group.legs.all(leg => leg.lane / 2 != road or leg.exits < 150)
  )
  again = reversed.toggled(reversal, each(10, 150))
  expect (again.revised_at, again.works.reversals_left()) == (0, 6)
  expect again.plan.groups.all(group => group.legs.all(leg => not leg.is_reversed))
  expect again.plan.groups == bare.plan.groups
}

test "the drill runs on when a reversal goes before anyone has left for it" {
  bare = holmsea()
  reversal = one_way_from(bare, netherwick, beacon_hill)
  again = bare.toggled(reversal, 10).toggled(reversal, 10)
  expect again.revised_at == 10
  expect left_before(again, 10) == left_before(bare, 10)
}

// The roads that these groups drive in reverse, as the works that would allow it.
fn reversals_used(drill: Drill, before: Int) -> List<Work> {
  left_before(drill, before)
    .flat_map(group => group.legs.filter(leg => leg.is_reversed))
    .map(leg => Work.one_way(leg.lane / 2, drill.plan.network.exit_of(leg)))
}

// Undo, Clear and another tab can change several works at once, or turn one round.
test "whatever reversals are swapped, the drill starts again just if someone has left for one that goes" {
  set_time_limit(2m)
  var drill = Drill(Island(each_seed())), rng = random.new(1), minute = 0
  for _ in 0..20 {
    var wanted = drill.works.all.filter(_ => rng.below(6) > 0)
    for _ in 0..2 {
      id = rng.below(drill.island.roads.size)
      toward = if rng.below(2) == 0 { drill.roads[id].start } else { drill.roads[id].end }
      wanted.insert(0, :one_way(id, toward))
    }

    works = Works.restored(drill.island, wanted)
    is_counted_on = reversals_used(drill, minute).any(work => not works.all.has(work))
    drill = drill.revised(works, minute)
    used = Set.of(reversals_used(drill, network.high_water))
    expect used.size <= 6 and every work in used { works.all.has(work) }
    expect drill.revised_at == if is_counted_on { 0 } else { minute }
    minute = min(drill.revised_at + rng.below(20), network.high_water)
  }
}

// Works come and go between the orders, and the clock goes both ways. `waits_since` and
// `sent_since` have the minute from which each order has stood.
test "an order binds all who were at home when it took effect, and never disturbs those who had left" {
  set_time_limit(2m)
  var drill = Drill(Island(each_seed())), rng = random.new(2), minute = 0
  var waits_since = List.filled(drill.island.sites.size, 0), sent_since = copy waits_since
  for _ in 0..25 {
    before = copy drill
    if rng.below(3) == 0 {
      work = if rng.below(2) == 0 {
        Work.shelter([windmill_top, raven_law][rng.below(2)])
      } else {
        drill.work_on_road(rng.below(drill.roads.size))
      }

      drill = drill.toggled(work, minute) catch _ { continue }
    } else {
      (home, orders) = random_orders(drill, edit rng)
      drill = drill.ordered(home, orders, minute)
      expect drill.revised_at == minute
      expect left_before(drill, minute) == left_before(before, minute)
      if orders.wait_until != before.works.orders[home].wait_until { waits_since[home] = minute }
      if orders.only_to != before.works.orders[home].only_to { sent_since[home] = minute }
    }

    for edit since in waits_since { since = min(since, drill.revised_at) }
    for edit since in sent_since { since = min(since, drill.revised_at) }
    for group in drill.plan.groups {
      (orders, leaves_at) = (drill.works.orders[group.home], group.leaves_at())
      expect not (waits_since[group.home] <= leaves_at < (orders.wait_until else 0))
      expect leaves_at < sent_since[group.home]
        or group.shelter == (orders.only_to else group.shelter)
    }

    minute = (drill.revised_at + rng.below(16) - 4).clamp(0, network.high_water)
  }
}

// A slow model of whether this sea would catch anyone who left before `minute`, on a road or at
// home. It goes by the heights that are drawn, and not by the plan's flood times.
fn catches_anyone(drill: Drill, sea: Sea, minute: Int) -> Bool {
  gone = left_before(drill, minute)
  surge: F32 = if sea == :surge { 0.25 } else { 0 }
  gone.any(group => group.legs.any(leg => {
    drill.roads[leg.lane / 2].points.any(point => point.height < F32(leg.exits + 1) * 0.025 + surge)
  }))
    or drill.island.neighborhoods.any(one => {
      leaving = doorsteps.leaving_by_minute(gone, one.place)
      doorsteps.move_out(doorsteps.homes_of(one, sea: sea), leaving) is none
    })
}

test "with no works, a surge starts the drill again from the first minute that it would catch anyone" {
  (chart, too_late) =
    each((Chart.holmsea, 1), (Chart.long_ebb, 1), (Chart.marram, 13), (Chart.curlew, 1))
  drill = drill_on(chart)
  expect not catches_anyone(drill, :surge, too_late - 1) and catches_anyone(drill, :surge, too_late)
  expect drill.with_sea(:surge, too_late - 1).revised_at == too_late - 1
  for minute in [too_late, 90, high_water] {
    again = drill.with_sea(:surge, minute)
    expect (again.revised_at, again.works.sea) == (0, :surge)
    expect again.plan.groups == drill.with_sea(:surge, 0).plan.groups
  }
}

// Works and orders come between the switches.
test "switching the surge starts the drill again just if it would catch someone who has left" {
  set_time_limit(2m)
  var drill = Drill(Island(each_seed())), rng = random.new(3), minute = 0
  for _ in 0..24 {
    (home, orders) = random_orders(drill, edit rng)
    work = drill.work_on_road(rng.below(drill.roads.size))
    if rng.below(3) == 0 { drill = drill.ordered(home, orders, minute) }
    if rng.below(3) == 0 and drill.works.reversals_left() > 0 and not drill.works.all.has(work) {
      drill = drill.toggled(work, minute)
    }

    sea = if drill.works.sea == :usual { Sea.surge } else { Sea.usual }
    switched = drill.with_sea(sea, minute)
    expect switched.revised_at == if catches_anyone(drill, sea, minute) { 0 } else { minute }
    expect left_before(switched, switched.revised_at) == left_before(drill, switched.revised_at)
    expect not catches_anyone(switched, sea, high_water)
    expect (switched.works.all, switched.works.orders) == (drill.works.all, drill.works.orders)
    (drill, minute) = (switched, min(switched.revised_at + rng.below(12), high_water))
  }
}

test "a surge that's switched off at the siren leaves the plan as it was" {
  drill = Drill(Island(each_seed()))
  expect drill.with_sea(:surge, 0).with_sea(:usual, 0).plan.groups == drill.plan.groups
}

// A work, an order, the surge or Clear. The class may not be able to afford it.
fn some_change(drill: Drill, edit rng: Rng) -> Works {
  var works = drill.works
  (home, orders) = random_orders(drill, edit rng)
  match rng.below(12) {
    0 => works = Works(drill.island)
    1 => works.set_sea(if works.sea == :usual { :surge } else { :usual })
    2 | 3 | 4 => works.give(home, orders)
    5 => works.toggle(:shelter([windmill_top, raven_law][rng.below(2)]))
    6 | 7 => works.toggle(some_causeway(drill, home))
    8 if not works.all.is_empty() => works.toggle(copy works.all[rng.below(works.all.size)])
    else => works.toggle(drill.work_on_road(rng.below(drill.roads.size)))
  }

  works
}

// The works pile up from one minute to the next, and the clock goes both ways.
test "however changes and Undos are mixed in one minute, each Undo brings back the very plan" {
  set_time_limit(5m)
  var drill = Drill(Island(each_seed())), rng = random.new(4), minute = 0
  for _ in 0..12 {
    minute = (minute + rng.below(16) - 4).clamp(0, high_water)
    if minute < drill.revised_at { drill = drill.revised(drill.works, minute) }
    var history = List<Drill>()
    for _ in 0..8 {
      if rng.below(2) == 0 and history.pop() is some(was) {
        drill = drill.revised(was.works, minute)
        expect drill.revised_at == minute and drill.plan.groups == was.plan.groups
        continue
      }

      changed = drill.revised(some_change(drill, edit rng) catch _ { continue }, minute)
      if changed.revised_at == minute { history.push(replace(edit drill, changed)) }
    }
  }
}

test "giving, changing or lifting a wait that's over changes nobody's plan, until the clock goes back before it" {
  set_time_limit(5m)
  var drill = Drill(Island(each_seed())), rng = random.new(5)
  for minute in 3..60 by 4 {
    works = some_change(drill, edit rng) catch _ { continue }
    drill = drill.revised(works, minute - 3)
    (home, _) = random_orders(drill, edit rng)
    orders = drill.works.orders[home]
    over_at = max(minute - rng.below(3), orders.wait_until else 0)
    for until in [some(1), some(over_at), none] {
      waiting = drill.ordered(home, Orders { ..orders, wait_until: until }, over_at + 2)
      expect waiting.plan.groups == drill.plan.groups
      expect waiting.revised(waiting.works, over_at).plan.groups == drill.plan.groups
      expect waiting.revised(waiting.works, 0).plan.groups
        == Drill.of_works(waiting.works).plan.groups
    }
  }
}
