// The shape of an island. The CPU and the GPU both call `height`, so the roads flood in the plan
// where they do in the picture.
// Positions are in hundreds of meters from the island's middle, with y running south. Heights are
// in meters above the sea at the siren.
import math { tau }
import random
import shading { Vec2, abs, direction, exp, noise, smoothstep, vec2 }

pub const hill_count = 6

// The land fits inside a rectangle of this size.
pub const extent = vec2(168, 112)

pub data Hill { at: Vec2, radius: F32, height: F32 }

// `offset` chooses this island's own part of the noise.
pub data Terrain { offset: Vec2, hills: [Hill; hill_count] }

pub fn Terrain.new(seed: Int) -> Terrain {
  var rng = random.new(seed)
  offset = vec2(F32(rng.float()), F32(rng.float())) * 60
  var hills = [Hill { at: Vec2.zero(), radius: 1, height: 0 }; hill_count]
  turn = F32(rng.float()) * tau
  for k in 0..hill_count {
    // The hills stand in a rough ring, with alternate ones nearer the middle.
    angle = turn + (F32(k) + F32(rng.float()) * 0.4) * tau / F32(hill_count)
    reach = (if k % 2 == 0 { 0.55 } else { 0.9 }) + rng.float() * 0.25
    hills[k] = Hill {
      at: direction(angle) * vec2(38, 23) * F32(reach),
      radius: F32(5 + rng.float() * 2),
      height: F32(13 + rng.float() * 10),
    }
  }

  Terrain { offset, hills }
}

pub fn Terrain.height(self, at: Vec2) -> F32 {
  // Bending the map makes bays and headlands out of what would be an oval.
  bend = vec2(@noise_at(at, 0.045), @noise_at(at + 300, 0.045)) - 0.5
  bent = at + bend * 30
  @lowland(at, bent) + @upland(at, bent)
}

// The top left and bottom right corners of a rectangle that just holds the land.
pub fn Terrain.bounds(self) -> (Vec2, Vec2) {
  var low = Vec2.zero(), high = Vec2.zero()
  for row in -20..=20 {
    for column in -30..=30 {
      at = vec2(F32(column) / 60, F32(row) / 40) * extent
      if @height(at) > 0 { (low, high) = (low.min(at), high.max(at)) }
    }
  }

  (low, high)
}

fn Terrain.lowland(self, at: Vec2, bent: Vec2) -> F32 {
  outward = (bent / vec2(80, 52)).length()
  swell = @noise_at(bent + 90, 0.055) * 2.2 + @noise_at(bent, 0.14) * 0.7
  roughness = @noise_at(at, 0.33) * 0.32 + @noise_at(at + 50, 0.8) * 0.12
  shore = smoothstep(0.68, 1.15, outward) * 5 + max(outward - 0.9, 0) * 14
  plain = 1.6 - outward * 0.8 + swell + roughness - shore

  // The sea floor falls away at the edge of the map, whatever the noise does.
  corner = at / extent * 2
  shelf = smoothstep(0.55, 1.25, corner.x.powi(4) + corner.y.powi(4)) * 9
  plain - shelf - @creek(at, bent) * (0.7 + outward * 4.6) * smoothstep(1.3, 0.9, outward)
}

// Creeks wind inland, and the tide runs up them first. This is 1 along the middle of one.
fn Terrain.creek(self, at: Vec2, bent: Vec2) -> F32 {
  off_course = @noise_at(bent + 170, 0.034) - 0.5 + (@noise_at(at, 0.2) - 0.5) * 0.07
  1 / (1 + off_course * off_course * 190)
}

fn Terrain.upland(self, at: Vec2, bent: Vec2) -> F32 {
  spread = 0.45 + @noise_at(at + 20, 0.13) * 1.05
  var sum: F32 = 0
  for hill in @hills {
    sum += hill.height * exp(-((at - hill.at).length() / (hill.radius * spread)).pow(1.7))
  }

  ridges = 1 - abs(@noise_at(bent, 0.19) * 2 - 1)
  sum * (0.7 + ridges * 0.25 + @noise_at(at, 0.6) * 0.12)
}

// The noise is turned a little, so that its grid doesn't line up with the map's.
pub fn Terrain.noise_at(self, at: Vec2, scale: F32) -> F32 {
  noise(at.rotate(vec2(0.8, 0.6)) * scale + @offset)
}
