import ./island { Island }

fn advice_at(drill: Drill, minute: Minute) -> Advice? {
  var search = Search(drill, minute)
  while search.try_next(drill) {}
  search.best
}

test "no shelter or reversal helps more than the advice does" {
  drill = Drill(Island(24))
  advice = advice_at(drill, 10) else panic("there's plenty to do")
  for work in [Work.shelter(1), :shelter(2), :shelter(4), :shelter(5)] + reversals(drill) {
    expect drill.toggled(work, 10).without_a_plan() >= drill.without_a_plan() - advice.gain
  }
}

test "there's no advice once every road is under water" {
  expect advice_at(Drill(Island(24)), 175) is none
}
