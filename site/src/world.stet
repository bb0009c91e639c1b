// Draws the whole picture, a layer at a time.
import browser
import graphics { Frame, Texture }
import shading { black }
import ./ground
import ./scene { Scene }
import ./terrain { Terrain }

// What's kept on the GPU from frame to frame.
pub type World { relief: Texture }

pub fn World.new(terrain: Terrain) -> World { World { relief: ground.survey(terrain) } }

pub fn World.draw(self, canvas: HTMLCanvasElement, scene: Scene) {
  Frame.new(canvas).render_to_screen(black, (edit pass) => {
    pass.camera = scene.camera
    pass.fill(pixel => ground.color_at(pixel, @relief, scene))
  })
}
