// Draws the whole picture, a layer at a time.
import browser
import gpu { Buffer }
import graphics { Frame, RenderPass, Texture }
import shading { black }
import ./drill { Drill }
import ./ground
import ./highlight { Glow }
import ./home_art { Beacon, Roof }
import ./lights
import ./network { high_water }
import ./road_art { Strip }
import ./scene { Scene }
import ./site_art

// What's kept for as long as the plan stays the same. It's on the GPU, apart from `strip_list`,
// which the lights go by.
pub type World {
  relief: Texture,
  strips: Buffer<Strip>,
  strip_list: List<Strip>,
  roofs: Buffer<Roof>,
  beacons: Buffer<Beacon>,
}

// `relief` is the island's `ground.survey`.
pub fn World.new(take relief: Texture, drill: Drill) -> World {
  strip_list = road_art.strips(drill)
  World {
    relief,
    strips: Buffer.of(strip_list),
    strip_list,
    roofs: Buffer.of(home_art.roofs(drill)),
    beacons: Buffer.of(home_art.beacons(drill)),
  }
}

pub fn World.draw(self, canvas: HTMLCanvasElement, drill: Drill, glows: [Glow], scene: Scene) {
  Frame.new(canvas).render_to_screen(black, (edit pass) => {
    pass.camera = scene.camera
    pass.fill(pixel => ground.color_at(pixel, @relief, scene))
    pass.draw_quads(
      Buffer.of(glows),
      :max,
      glow => glow.quad(),
      (pixel, glow) => glow.color_at(pixel),
    )
    @draw_roads(edit pass, scene)
    @draw_homes(edit pass, scene)
    @draw_evacuation(edit pass, drill, scene)
  })
}

// Where a dry road meets or crosses a flooded one, it goes on top, since it may have lights on it.
fn World.draw_roads(self, edit pass: RenderPass, scene: Scene) {
  pass.draw_quads(
    @strips,
    :alpha,
    strip => strip.quad(scene),
    (pixel, strip) => strip.wet_color_at(pixel, scene),
  )
  pass.draw_quads(
    @strips,
    :alpha,
    strip => strip.quad(scene),
    (pixel, strip) => strip.dry_color_at(pixel, scene),
  )
}

fn World.draw_homes(self, edit pass: RenderPass, scene: Scene) {
  pass.draw_quads(
    @roofs,
    :premultiplied,
    roof => roof.quad(),
    (pixel, roof) => roof.color_at(pixel, scene),
  )
  pass.draw_quads(@roofs, :alpha, roof => roof.quad(), (pixel, roof) => roof.ring_at(pixel, scene))
  pass.draw_quads(
    @beacons,
    :alpha,
    beacon => beacon.quad(),
    (pixel, beacon) => beacon.color_at(pixel, scene),
  )
}

fn World.draw_evacuation(self, edit pass: RenderPass, drill: Drill, scene: Scene) {
  pass.draw_quads(
    Buffer.of(lights.shown(drill, @strip_list, scene)),
    :add,
    light => light.quad(),
    (pixel, light) => light.color_at(pixel, scene),
  )
  pass.draw_quads(
    Buffer.of(site_art.markers(drill, scene.minute.to_int_clamped(0, high_water))),
    :premultiplied,
    marker => marker.quad(),
    (pixel, marker) => marker.color_at(pixel, scene),
  )
}
