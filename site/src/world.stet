// Draws the whole picture, a layer at a time.
import browser
import gpu
import graphics { Frame, Texture }
import shading { black }
import ./ground
import ./scene { Scene }
import ./island { Island }
import ./road_art { Strip }

// What's kept on the GPU from frame to frame.
pub type World { relief: Texture, strips: gpu.Buffer<Strip> }

pub fn World.new(island: Island) -> World {
  World {
    relief: ground.survey(island.terrain),
    strips: gpu.Buffer.of(island.roads.flat_map(road_art.strips)),
  }
}

pub fn World.draw(self, canvas: HTMLCanvasElement, scene: Scene) {
  Frame.new(canvas).render_to_screen(black, (edit pass) => {
    pass.camera = scene.camera
    pass.fill(pixel => ground.color_at(pixel, @relief, scene))
    pass.draw_quads(
      @strips,
      :alpha,
      strip => strip.quad(scene),
      (pixel, strip) => strip.color_at(pixel, scene),
    )
  })
}
