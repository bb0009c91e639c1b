import ./samples { uphill, village }

test "a group is at home, then moving, then sheltered" {
  var plan = Plan(village())
  plan.book(uphill(20, 1))
  plan.book(uphill(7, 3))
  expect count(plan, 1) == Census { at_home: 100, moving: 0, sheltered: 0 }
  expect count(plan, 2) == Census { at_home: 80, moving: 20, sheltered: 0 }
  expect count(plan, 6) == Census { at_home: 73, moving: 27, sheltered: 0 }
  expect count(plan, 7) == Census { at_home: 73, moving: 7, sheltered: 20 }
  expect [sheltered_at(plan, 2, 6), sheltered_at(plan, 2, 7), sheltered_at(plan, 1, 7)]
    == [0, 20, 0]
  expect count(plan, 180) == Census { at_home: 73, moving: 0, sheltered: 27 }
}
