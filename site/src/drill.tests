import ./census

test "sixty thousand residents are at home, moving or sheltered in every minute" {
  drill = Drill(Island(each(1..=4)))
  for minute in 0..=network.high_water {
    counted = census.count(drill.plan, minute)
    expect counted.at_home + counted.moving + counted.sheltered == 60_000
  }

  expect census.count(drill.plan, 0).at_home == 60_000
  expect census.count(drill.plan, 20).moving > 2000
  expect census.count(drill.plan, network.high_water).moving == 0
}
