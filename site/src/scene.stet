// What every shader needs to know about the moment that's being drawn.
import shading { Camera2d, smoothstep }

// `minute` is the drill's clock, which can stop or run backward, and `reading` is the whole minute
// that the page shows for it. `seconds` always runs on, and moves the waves. `pixel` is the size of
// one of the canvas's pixels on the map.
pub data Scene {
  camera: Camera2d,
  pixel: F32,
  minute: F32,
  reading: F32,
  tide: F32,
  highest_tide: F32,
  seconds: F32,
}

// How much of a pixel a shape covers, given how far outside the shape the pixel is.
pub fn Scene.cover(self, outside: F32) -> F32 { smoothstep(@pixel * 0.7, @pixel * -0.7, outside) }

// The one test of whether a stretch of road or a dot is shown under water, given the minute in
// which the water reaches it. Lights may be on a road until the clock stops reading that minute, so
// there's no time for it to fade.
pub fn Scene.looks_flooded(self, sinks_at: F32) -> Bool { @reading > sinks_at }
