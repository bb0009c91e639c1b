import ./aim { Aim }
import ./atlas { Chart }
import ./island { Island }
import ./orders { Orders }
import ./samples { beacon_hill, raven_law }
import ./wording

fn advice_at(drill: Drill, minute: Minute) -> Advice? {
  var search = Search(drill, minute)
  while search.try_next(drill) {}
  search.best
}

test "no shelter or reversal helps more than the advice does" {
  drill = Drill(Island(24))
  advice = advice_at(drill, 10) else panic("there's plenty to do")
  for work in [Work.shelter(1), :shelter(2), :shelter(4), :shelter(5)] + reversals(drill) {
    expect drill.toggled(work, 10).without_a_plan() >= drill.without_a_plan() - advice.gain
  }
}

test "there's no advice once every road is under water" {
  expect advice_at(Drill(Island(24)), 175) is none
}

test "advice has to gain something, and a tie goes to the one with fewer people on detours" {
  advice = Advice { work: :shelter(1), gain: 50, on_detours: 20 }
  expect advice.beats(none) and not Advice { ..advice, gain: 0 }.beats(none)
  expect advice.beats(Advice { ..advice, gain: 40, on_detours: 0 })
  expect advice.beats(Advice { ..advice, on_detours: 30 })
  expect not advice.beats(advice)
}

test "a long causeway is advised when nothing else would help" {
  var drill = Drill(Island(20))
  for work in [
    Work.shelter(2), :one_way(3, 0), :one_way(4, 12), :causeway(5, 14), :one_way(36, 27),
    :one_way(7, 15), :one_way(41, 29),
  ] {
    drill = drill.toggled(work, 45)
  }

  expect advice_at(drill, 45).map(advice => (advice.work, advice.gain))
    == (Work.causeway(7, 14), 1510)
}

// This goes by what can be done on the map, and not by the adviser's own lists.
fn new_works(drill: Drill) -> List<Work> {
  var aims = List.filled_by(drill.roads.size, id => Aim.road(id))
  for end in 0..drill.island.sites.size {
    aims.push(:site(end))
    for start in 0..end { aims.push(:joining(start, end)) }
  }

  aims.filter_map(one => one.work(drill)).filter(work => not drill.works.all.has(work))
}

test "on each island, the advice only runs out when no new work would help" {
  set_time_limit(10m)
  minute = each(10, 45, 70)
  var drill = Drill(Island(Chart.all[each(0..Chart.all.size)].seed))
  while advice_at(drill, minute) is some(advice) { drill = drill.toggled(advice.work, minute) }
  for work in new_works(drill) {
    changed = drill.toggled(work, minute) catch _ { continue }
    expect changed.without_a_plan() >= drill.without_a_plan()
  }
}

test "with every order given, the advice and the cards count gains with the orders kept" {
  set_time_limit(2m)
  var drill = Drill(Island(24))
  for k, one in copy drill.island.neighborhoods {
    drill = drill.ordered(one.place, Orders { wait_until: k + 1, only_to: beacon_hill }, 0)
  }

  // With no orders, Raven Law helps most. Now nobody may go there.
  expect wording.outcome(drill, :shelter(raven_law), 0).text
    == "It wouldn't change how many have a plan."
  expect drill.plan.free_beds(beacon_hill) == 0 and advice_at(drill, 0) is none

  drill = drill.ordered(17, Orders {}, 0)
  advice = advice_at(drill, 0) else panic("Cockle Bay may go anywhere")
  changed = drill.toggled(advice.work, 0)
  expect changed.works.orders == drill.works.orders
  expect changed.without_a_plan() == drill.without_a_plan() - advice.gain
}

test "in a surge, the advice and the cards count gains with the higher sea, and leave it on" {
  drill = Drill(Island(24)).with_sea(:surge, 0)
  expect wording.outcome(drill, :shelter(raven_law), 0).text == "7,190 more would have a plan."
  advice = advice_at(drill, 0) else panic("there's plenty to do")
  changed = drill.toggled(advice.work, 0)
  expect advice.gain >= 7190 and changed.without_a_plan() == 19_430 - advice.gain
  expect changed.works.sea == :surge
}
