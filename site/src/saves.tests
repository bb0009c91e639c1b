// Adds an island that can't be read to the front of a save.
fn damaged(save: Str) -> Text {
  if save == "[]" { "[0]" } else { "[0,{save[1..]}" }
}

test "what's sound in a damaged save reads back as it was saved" (
  works: Map<Int, List<Work>>,
  orders: Map<Int, Map<Int, Orders>>,
  seas: Map<Int, Sea>,
) {
  expect read_works(damaged(json.encode(works))) == works
  expect read_orders(damaged(json.encode(orders))) == orders
  expect read_seas(damaged(json.encode(seas))) == seas
}
