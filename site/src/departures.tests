import ./island { Island }

test "each row accounts for all of its residents, and none leaves after it's cut off" {
  drill = Drill(Island(24))
  rows = of_drill(drill)
  expect rows.size == 12 and rows.map(row => row.cut_off) == rows.map(row => row.cut_off).sorted()
  for row in rows {
    expect row.leaving.sum() + row.unplanned == drill.plan.network.places[row.place].residents
    expect row.leaving[row.cut_off..].sum() == 0
  }
}
