test "a surge stands a quarter of a meter higher in every minute" {
  for minute in 0..=high_water {
    expect (Sea.surge.level(F32(minute)) - Sea.usual.level(F32(minute)) - 0.25).abs() < 0.0001
  }
}

test "a surge floods the lowest ground at the siren, and a little that otherwise stays dry" {
  (height, usually, in_a_surge) = each(
    (-1.0, 0, 0),
    (0.24, 9, 0),
    (0.28, 11, 1),
    (4.49, 179, 169),
    (4.51, 180, 170),
    (4.74, 180, 179),
    (4.76, 180, 180),
    (30.0, 180, 180),
  )
  expect Sea.all.map(sea => sea.floods_at(F32(height))) == [usually, in_a_surge]
}
