import ./island { Island }
import ./playhead { time_of_day }

test "each row accounts for all of its residents, and none leaves after it's cut off" {
  drill = Drill(Island(24))
  rows = of_drill(drill)
  expect rows.size == 12 and rows.map(row => row.cut_off) == rows.map(row => row.cut_off).sorted()
  for row in rows {
    expect row.leaving.sum() + row.unplanned == drill.plan.network.places[row.place].residents()
    expect row.leaving[row.cut_off..].sum() == 0
  }
}

test "on Holmsea, Mussel Row goes on leaving after its lowest home floods" {
  rows = of_drill(Drill(Island(24)))
  expect rows[..5].map(row => "{row.name} {time_of_day(row.cut_off)}") == [
    "Samphire 18:41", "Withy Cross 18:46", "Fleet Green 19:01", "Saltings 19:02",
    "Mussel Row 19:06",
  ]
  expect rows[4].unplanned == 0
}
