import ./tide { Sea }

test "every hilltop is above the highest tide, and the edge of the map is sea" (seed: u16) {
  terrain = Terrain(seed)
  expect terrain.hills.all(hill => terrain.height(hill.at) > Sea.surge.highest() + 2)
  for k in -20..=20 {
    along = F32(k) / 40
    for edge in [vec2(along, 0.5), vec2(along, -0.5), vec2(0.5, along), vec2(-0.5, along)] {
      expect terrain.height(edge * extent) < 0
    }
  }
}
