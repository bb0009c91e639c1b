// Keeps hold of the GPU, and draws the session on the map's canvas each frame.
import browser
import gpu
import graphics
import shading { Camera2d, vec2 }
import ./ground
import ./scene { Scene }
import ./session
import ./terrain
import ./tide
import ./world { World }

var screen: HTMLCanvasElement? = none
pub var has_gpu: Bool? = none

pub fn draw_on(canvas: HTMLCanvasElement) { @screen = canvas }

// A browser may take its GPU away, as after a long sleep, and then have none for a while.
task find_gpu {
  loop {
    @has_gpu = await gpu.start()
    if @has_gpu == true {
      await gpu.lost()
      @has_gpu = none
    }

    await sleep(2s)
  }
}

task draw {
  run while @has_gpu == true and @screen is some(canvas)
  restart on session.chart

  relief = ground.survey(session.drill.island.terrain)
  var world = World(relief, session.drill), edition = session.edition
  loop {
    now = await Window.next_frame()
    if edition != session.edition {
      (world, edition) = (World(relief, session.drill), session.edition)
    }

    graphics.resize_to_display(canvas)
    world.draw(canvas, session.drill, scene_at(canvas, now))
  }
}

fn scene_at(canvas: HTMLCanvasElement, milliseconds: F64) -> Scene {
  pixels = vec2(F32(canvas.width), F32(canvas.height))
  pixel = max(terrain.extent.x / pixels.x, terrain.extent.y / pixels.y)
  camera = Camera2d { top_left: pixels * pixel * -0.5, size: pixels * pixel }
  minute = F32(session.playhead.minute)

  // The seconds start over each hour, before an F32 gets too coarse to move the waves smoothly.
  seconds = F32(milliseconds / 1000.0 % 3600.0)
  Scene { camera, pixel, minute, tide: tide.level(minute), seconds }
}
