// Finds room for a few names on a map that's too small for them all. Everything is in CSS pixels.
import shading { Vec2, vec2 }

const tag_height: F32 = 14

// `low` is the top left corner.
pub data Patch { low: Vec2, high: Vec2 }

pub fn Patch.around(at: Vec2, size: Vec2) -> Patch {
  Patch { low: at - size / 2, high: at + size / 2 }
}

fn Patch.area_shared_with(self, other: Patch) -> F32 {
  shared = (@high.min(other.high) - @low.max(other.low)).max(Vec2.zero())
  shared.x * shared.y
}

// `homes` is the patch that the name is for, and one that `goes_east` of it has no other choice.
pub data Tag { homes: Patch, width: F32, goes_east: Bool }

// Each name goes below its homes, or else above or beside them, wherever it covers least of
// `landmarks` and of the earlier names, and least is off the map.
pub fn arrange(tags: [Tag], landmarks: [Patch], map_size: Vec2) -> List<Patch> {
  map = Patch { low: Vec2.zero(), high: map_size }
  var placed = List<Patch>()
  for tag in tags {
    best = choices(tag).min_by(patch => {
      var lost = tag.width * tag_height - patch.area_shared_with(map)
      for name in placed { lost += patch.area_shared_with(name) }
      for landmark in landmarks { lost += patch.area_shared_with(landmark) / 10 }
      lost.to_int_clamped()
    }) else panic("there are always choices")

    placed.push(best)
  }

  placed
}

fn choices(tag: Tag) -> List<Patch> {
  size = vec2(tag.width, tag_height)
  middle = tag.homes.low.mix(tag.homes.high, 0.5)
  away = (tag.homes.high - tag.homes.low + size) / 2
  if tag.goes_east { return [Patch.around(middle + away * vec2(1, 0.2), size)] }
  steps: List<Vec2> = [
    vec2(0, 1), vec2(0, -1), vec2(-0.4, 1), vec2(0.4, 1), vec2(-0.4, -1), vec2(0.4, -1),
    vec2(-1, 0), vec2(1, 0),
  ]
  steps.map(step => Patch.around(middle + away * step, size))
}
