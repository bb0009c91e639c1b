// Where a neighborhood's name goes beside its homes, and how room is found for a few names on a map
// that's too small for them all.
import shading { Vec2, vec2 }

const tag_height: F32 = 14

pub type Side = below | east

// Where a name hangs from, for a dot at `site` whose homes reach as far as `southeast`.
pub fn Side.anchor(self, site: Vec2, southeast: Vec2) -> Vec2 {
  match self {
    :below => vec2(site.x, southeast.y)
    :east => vec2(southeast.x, site.y)
  }
}

// The directions from its homes in which a name may go on a small map, best first.
fn Side.steps(self) -> List<Vec2> {
  match self {
    :below => [
      vec2(0, 1), vec2(0, -1), vec2(-0.4, 1), vec2(0.4, 1), vec2(-0.4, -1), vec2(0.4, -1),
      vec2(-1, 0), vec2(1, 0),
    ]
    :east => [vec2(1, 0.2)]
  }
}

// This is in CSS pixels, and `low` is the top left corner.
pub data Patch { low: Vec2, high: Vec2 }

pub fn Patch.around(at: Vec2, size: Vec2) -> Patch {
  Patch { low: at - size / 2, high: at + size / 2 }
}

fn Patch.area_shared_with(self, other: Patch) -> F32 {
  shared = (@high.min(other.high) - @low.max(other.low)).max(Vec2.zero())
  shared.x * shared.y
}

// `homes` is the patch that the name is for.
pub data Tag { homes: Patch, width: F32, side: Side }

// Each name takes whichever of its side's steps covers least of `landmarks` and of the earlier
// names, and leaves least off the map.
pub fn arrange(tags: [Tag], landmarks: [Patch], map_size: Vec2) -> List<Patch> {
  map = Patch { low: Vec2.zero(), high: map_size }
  var placed = List<Patch>()
  for tag in tags {
    best = choices(tag).min_by(patch => {
      var lost = tag.width * tag_height - patch.area_shared_with(map)
      for name in placed { lost += patch.area_shared_with(name) }
      for landmark in landmarks { lost += patch.area_shared_with(landmark) / 10 }
      lost.to_int_clamped()
    }) else panic("there are always choices")

    placed.push(best)
  }

  placed
}

fn choices(tag: Tag) -> List<Patch> {
  size = vec2(tag.width, tag_height)
  middle = tag.homes.low.mix(tag.homes.high, 0.5)
  away = (tag.homes.high - tag.homes.low + size) / 2
  tag.side.steps().map(step => Patch.around(middle + away * step, size))
}
