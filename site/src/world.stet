// Draws the whole picture, a layer at a time.
import browser
import gpu { Buffer }
import graphics { Frame, RenderPass, Texture }
import shading { black }
import ./drill { Drill }
import ./ground
import ./home_art { Beacon, Roof }
import ./road_art { Strip }
import ./scene { Scene }

// What's kept on the GPU for as long as the plan stays the same.
pub type World {
  relief: Texture,
  strips: Buffer<Strip>,
  roofs: Buffer<Roof>,
  beacons: Buffer<Beacon>,
}

// `relief` is the island's `ground.survey`.
pub fn World.new(take relief: Texture, drill: Drill) -> World {
  World {
    relief,
    strips: Buffer.of(drill.island.roads.flat_map(road_art.strips)),
    roofs: Buffer.of(home_art.roofs(drill)),
    beacons: Buffer.of(home_art.beacons(drill)),
  }
}

pub fn World.draw(self, canvas: HTMLCanvasElement, scene: Scene) {
  Frame.new(canvas).render_to_screen(black, (edit pass) => {
    pass.camera = scene.camera
    pass.fill(pixel => ground.color_at(pixel, @relief, scene))
    pass.draw_quads(
      @strips,
      :alpha,
      strip => strip.quad(scene),
      (pixel, strip) => strip.color_at(pixel, scene),
    )
    @draw_homes(edit pass, scene)
  })
}

fn World.draw_homes(self, edit pass: RenderPass, scene: Scene) {
  pass.draw_quads(
    @roofs,
    :premultiplied,
    roof => roof.quad(),
    (pixel, roof) => roof.color_at(pixel, scene),
  )
  pass.draw_quads(@roofs, :alpha, roof => roof.quad(), (pixel, roof) => roof.ring_at(pixel, scene))
  pass.draw_quads(
    @beacons,
    :alpha,
    beacon => beacon.quad(),
    (pixel, beacon) => beacon.color_at(pixel, scene),
  )
}
