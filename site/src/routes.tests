import ./network { Place }
import ./samples { hamlet, village }

test "a place is cut off by whichever comes first, of its own flood and any on the way" {
  var network = village()
  expect cut_off_minutes(network) == [7, 178, 180]
  network.lanes[2].floods_at = 8
  expect cut_off_minutes(network) == [3, 6, 180]
  network.places[0].homes[0].floods_at = 2
  expect cut_off_minutes(network) == [2, 6, 180]
}

test "a place's cut-off goes by its last way out, even if that's the slow one" {
  var network = village()
  network.lanes.push(Lane { start: 0, end: 2, minutes: 20, capacity: 1, floods_at: 45 })
  expect cut_off_minutes(network)[0] == 25
}

test "a place is cut off from the start if its lanes lead inward, or no shelter is open" {
  var network = village()
  network.lanes[0].is_reversed = true
  expect cut_off_minutes(network) == [0, 178, 180]
  network.places[2] = Place {}
  expect cut_off_minutes(network) == [0, 0, 0]
}

test "a place isn't cut off by its own flood until the last of its homes goes under" {
  expect cut_off_minutes(hamlet([2, 10, 10]))[0] == 10
  expect cut_off_minutes(hamlet([2, 4, 30]))[0] == 30
  expect cut_off_minutes(hamlet([0, 180]))[0] == 177
}

test "a place that's sent to one shelter is cut off from that one, and a wait changes nothing" {
  var network = village()
  network.places.push(Place { beds: 500 })
  network.lanes.push(Lane { start: 2, end: 3, minutes: 4, capacity: 50, floods_at: 12 })
  network.places[0].orders.wait_until = 20
  expect cut_off_minutes(network) == [7, 178, 180, 180]
  network.places[0].orders.only_to = 3
  expect cut_off_minutes(network) == [3, 178, 180, 180]
  network.places[0].homes[0].floods_at = 2
  expect cut_off_minutes(network)[0] == 2
}
