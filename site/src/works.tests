test "each allowance can be spent exactly, and is given back when a work is taken away" {
  var works = Works()
  for hilltop in 0..2 { works.toggle(:shelter(hilltop)) }
  for road in 0..6 { works.toggle(:one_way(road, 9)) }
  works.toggle(:causeway(1, 2, 3000))
  expect works.toggle(:shelter(2)) fails Shortage.shelters
  expect works.toggle(:one_way(6, 9)) fails Shortage.reversals
  expect works.toggle(:causeway(1, 3, 2001)) fails Shortage.causeway
  works.toggle(:causeway(1, 3, 2000))

  for work in [Work.shelter(1), :one_way(3, 9), :causeway(1, 2, 3000)] { works.toggle(work) }
  expect (works.shelters_left(), works.reversals_left(), works.meters_left()) == (1, 1, 3000)
  expect (works.one_way_toward(3), works.one_way_toward(4)) == (none, some(9))
}
