// Draws the land and the sea.
import graphics { Fragment, Sampler, Texture }
import shading {
  Camera2d, Rgb, Vec2, abs, exp, floor, fract, mix, noise, random, rgb, rgba, saturate, sin,
  smoothstep, srgb, transparent, vec2,
}
import ./scene { Scene }
import ./terrain { Terrain }

const charted = vec2(200, 140)
const texels_a_unit = 6

const meadow = srgb(0x2c4234)
const stubble = srgb(0x454a35)
const sand = srgb(0x77735a)
const forest = srgb(0x173329)
const heath = srgb(0x5d6250)
const deep_sea = srgb(0x06183a)
const open_sea = srgb(0x0b3c7c)
const shallows = srgb(0x1a7db5)
const foam = srgb(0xb0e6f5)

// Works out the terrain once, as a texture of its height, its slope each way and how wooded it is.
pub fn survey(terrain: Terrain) -> Texture {
  sampler = Sampler { repeats: false, srgb: false, mipmaps: false }
  graphics.create_texture_by_drawing(
    200 * texels_a_unit,
    140 * texels_a_unit,
    transparent,
    sampler: sampler,
    (edit pass) => {
      pass.camera = Camera2d { top_left: charted * -0.5, size: charted }
      pass.fill_with_alpha(:replace, pixel => {
        at = pixel.position_2d()
        height = terrain.height(at)
        slope = pixel.derivative(_ => height) * texels_a_unit
        rgba(max(height, -12), slope.x, slope.y, terrain.noise_at(at + 40, 0.11))
      })
    },
  )
}

pub fn color_at(pixel: Fragment, relief: Texture, scene: Scene) -> Rgb {
  at = pixel.position_2d()
  here = relief.sample(at / charted + 0.5)
  (height, slope) = (here.r, here.gb())

  // How much the ground rises across one pixel, which keeps lines of equal height evenly thin.
  rise = max(slope.length(), 0.03) * scene.pixel
  land = land_color(at, height, here.a, scene) * lighting(slope) * contours(height, rise, scene)
  depth = scene.tide - height
  dry = (land * daylight(scene)).mix(shallows * 0.3, damp(depth))
  if depth < -rise { return dry }
  dry.mix(sea_color(at, land, depth, rise, scene), smoothstep(-rise, rise, depth))
}

// The drill begins at sunset, and night falls as the tide rises.
fn daylight(scene: Scene) -> Rgb {
  rgb(1.25, 1.1, 0.95).mix(rgb(0.5, 0.62, 0.85), smoothstep(0, 110, scene.minute))
}

// Ground darkens to blue in the last minutes before it floods.
fn damp(depth: F32) -> F32 { smoothstep(-0.3, 0.05, depth) * 0.3 }

fn land_color(at: Vec2, height: F32, wooded: F32, scene: Scene) -> Rgb {
  farmed = smoothstep(0.5, 0.9, height) * smoothstep(5.5, 4, height)
  var color = meadow.mix(heath, smoothstep(4, 17, height)).mix(fields(at, scene), farmed)

  crowns = noise(at * 2.3) * 0.65 + noise(at * 5.1) * 0.35
  woods =
    wooded + smoothstep(3.5, 6, height) * 0.3 - smoothstep(7, 13, height) * 0.7 + crowns * 0.12
  color = color.mix(forest * (0.5 + crowns * 1.2), smoothstep(0.8, 0.83, woods))
  sand.mix(color, smoothstep(0.05, 0.5, height))
}

// A patchwork of fields, laid like bricks, with hedges between them.
fn fields(at: Vec2, scene: Scene) -> Rgb {
  bent = at.rotate(vec2(0.93, 0.37)) + vec2(sin(at.y * 0.13), sin(at.x * 0.09)) * 2.5
  row = floor(bent.y / 2.4)
  plot = vec2(bent.x / (2.8 + chance(row, 1) * 2) + chance(row, 0), bent.y / 2.4)
  to_hedge = min(0.5 - abs(fract(plot.x) - 0.5), 0.5 - abs(fract(plot.y) - 0.5)) * 2.6
  crop = chance(row, floor(plot.x) + 7)
  meadow.mix(stubble, crop * crop).mix(forest, scene.cover(to_hedge - 0.05) * 0.5)
}

fn chance(a: F32, b: F32) -> F32 { random((a * 131 + b).to_int_clamped(-99_999, 99_999)) }

// The last of the light comes from the northwest.
fn lighting(slope: Vec2) -> Rgb {
  facing = slope.dot(vec2(0.75, 0.65)) * 0.55
  sunward = facing / (1 + abs(facing))
  rgb(1 + sunward * 1.05, 1 + sunward * 0.85, 1 + sunward * 0.55).max(rgb(0.1, 0.15, 0.3))
}

// The contours count from the height of the highest tide, so the first marks what will stay dry.
fn contours(height: F32, rise: F32, scene: Scene) -> F32 {
  above = height - scene.highest_tide
  to_line = abs(fract(above / 2.5 + 0.5) - 0.5) * 2.5
  1 + smoothstep(rise, 0, to_line) * smoothstep(-1, -0.5, above) * 0.7
}

fn sea_color(at: Vec2, bed: Rgb, depth: F32, rise: F32, scene: Scene) -> Rgb {
  time = scene.seconds
  swell = noise(at * vec2(0.16, 0.3) + vec2(time * 0.12, time * 0.07))
  ripples = noise(at * vec2(0.7, 1.9) + vec2(swell * 3 - time * 0.3, swell * 2 + time * 0.25))
  water = shallows.mix(open_sea, 1 - exp(-depth * 1.5)).mix(deep_sea, smoothstep(0.5, 9, depth))

  // Drowned fields still show through the shallows.
  var color =
    water * mix(1, 0.35 + bed.g * 11, exp(-depth * 0.6) * smoothstep(0, 0.5, scene.tide - depth))
  color *= 0.86
    + swell * 0.16
    + ripples * 0.12
    + smoothstep(0.8, 0.95, ripples * (0.6 + swell * 0.6)) * 0.25

  breakers = saturate(sin(depth * 17 + time * 1.3 + swell * 7)).powi(4) * exp(-depth * 4) * ripples
  color.mix(foam, smoothstep(rise * 2, 0, depth) * 0.45 + breakers * 0.22)
}
