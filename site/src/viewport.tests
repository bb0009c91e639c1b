import ./samples { holmsea }

test "every home is in view at first, on a wide screen or a tall one" {
  (island, size) = (holmsea().island, each(vec2(1600, 700), vec2(390, 600)))
  viewport = Viewport(island, size)
  for home in island.neighborhoods.flat_map(neighborhood => neighborhood.homes) {
    at = viewport.to_screen(home.at)
    expect 0 < at.x < size.x and 0 < at.y < size.y
  }
}

test "zooming keeps what's under the pointer there, and zooming out comes home" {
  first = Viewport(holmsea().island, vec2(800, 600))
  var viewport = copy first
  viewport.follow(Motion { x: 300.0, y: 200.0, scale: 3.0 })
  expect (viewport.to_screen(first.to_island(300.0, 200.0)) - vec2(300, 200)).length() < 0.1
  viewport.follow(Motion { x: 0.0, y: 0.0, dx: 9999.0 })
  expect viewport.to_screen(first.low).x < 100
  viewport.zoom_by(0.0)
  expect (viewport.center - first.center).length() < 0.01 and viewport.zoom == 1
}
