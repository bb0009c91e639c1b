import ./aim { Aim }
import ./orders { Orders }
import ./samples {
  beacon_hill, chapel_down, cockle_bay, drill_on, each_chart, holmsea, kestrel_tor, one_way_from,
  raven_law, spare_hilltops,
}
import ./wording

fn advice_at(drill: Drill, minute: Minute) -> Advice? {
  var search = Search(drill, minute)
  while search.try_next(drill) {}
  search.best
}

test "no shelter or reversal helps more than the advice does" {
  drill = holmsea()
  advice = advice_at(drill, 10) else panic("there's plenty to do")
  for work in spare_hilltops.map(id => Work.shelter(id)) + reversals(drill) {
    expect drill.toggled(work, 10).without_a_plan() >= drill.without_a_plan() - advice.gain
  }
}

test "there's no advice once every road is under water" { expect advice_at(holmsea(), 175) is none }

test "advice has to gain something, and a tie goes to the one with fewer people on detours" {
  advice = Advice { work: :shelter(kestrel_tor), gain: 50, on_detours: 20 }
  expect advice.beats(none) and not Advice { ..advice, gain: 0 }.beats(none)
  expect advice.beats(Advice { ..advice, gain: 40, on_detours: 0 })
  expect advice.beats(Advice { ..advice, on_detours: 30 })
  expect not advice.beats(advice)
}

fn site_named(drill: Drill, name: Str) -> Size {
  drill.island.sites.find_where(site => site.name == name) else panic("no such site")
}

test "a long causeway is advised when nothing else would help" {
  var drill = drill_on(:long_ebb)
  (netherwicks_junction, dunlins_junction) = (27, 29)
  for work in [
    Work.shelter(chapel_down),
    one_way_from(drill, site_named(drill, "Reedham"), beacon_hill),
    one_way_from(drill, site_named(drill, "Samphire"), site_named(drill, "Reedham")),
    :causeway(raven_law, site_named(drill, "Mussel Row")),
    one_way_from(drill, site_named(drill, "Netherwick"), netherwicks_junction),
    one_way_from(drill, site_named(drill, "Saltings"), site_named(drill, "Netherwick")),
    one_way_from(drill, site_named(drill, "Dunlin"), dunlins_junction),
  ] {
    drill = drill.toggled(work, 45)
  }

  expect advice_at(drill, 45).map(advice => (advice.work, advice.gain))
    == (Work.causeway(site_named(drill, "Samphire"), site_named(drill, "Mussel Row")), 1510)
}

// This goes by what can be done on the map, and not by the adviser's own lists.
fn new_works(drill: Drill) -> List<Work> {
  var aims = List.filled_by(drill.roads.size, id => Aim.road(id))
  for end in 0..drill.island.sites.size {
    aims.push(:site(end))
    for start in 0..end { aims.push(:joining(start, end)) }
  }

  aims.filter_map(one => one.work(drill)).filter(work => not drill.works.all.has(work))
}

test "on each island, the advice only runs out when no new work would help" {
  set_time_limit(10m)
  minute = each(10, 45, 70)
  var drill = drill_on(each_chart())
  while advice_at(drill, minute) is some(advice) { drill = drill.toggled(advice.work, minute) }
  for work in new_works(drill) {
    changed = drill.toggled(work, minute) catch _ { continue }
    expect changed.without_a_plan() >= drill.without_a_plan()
  }
}

test "with every order given, the advice and the cards count gains with the orders kept" {
  set_time_limit(2m)
  var drill = holmsea()
  for k, one in copy drill.island.neighborhoods {
    drill = drill.ordered(one.place, Orders { wait_until: k + 1, only_to: beacon_hill }, 0)
  }

  // With no orders, Raven Law helps most. Now nobody may go there.
  expect wording.outcome(drill, :shelter(raven_law), 0).text
    == "It wouldn't change how many have a plan."
  expect drill.plan.free_beds(beacon_hill) == 0 and advice_at(drill, 0) is none

  drill = drill.ordered(cockle_bay, Orders {}, 0)
  advice = advice_at(drill, 0) else panic("Cockle Bay may go anywhere")
  changed = drill.toggled(advice.work, 0)
  expect changed.works.orders == drill.works.orders
  expect changed.without_a_plan() == drill.without_a_plan() - advice.gain
}

test "in a surge, the advice and the cards count gains with the higher sea, and leave it on" {
  drill = holmsea().with_sea(:surge, 0)
  expect wording.outcome(drill, :shelter(raven_law), 0).text == "7,190 more would have a plan."
  advice = advice_at(drill, 0) else panic("there's plenty to do")
  changed = drill.toggled(advice.work, 0)
  expect advice.gain >= 7190 and changed.without_a_plan() == 19_430 - advice.gain
  expect changed.works.sea == :surge
}
