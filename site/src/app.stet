// The page: it runs the clock, and draws the island on each frame.
import browser
import gpu
import graphics
import shading { Camera2d, vec2 }
import ./drill { Drill }
import ./ground
import ./island { Island }
import ./network { high_water }
import ./scene { Scene }
import ./terrain
import ./tide
import ./world { World }

var screen: HTMLCanvasElement? = none
var has_gpu: Bool? = none

// A browser may take its GPU away, as after a long sleep, and then have none for a while.
task find_gpu {
  loop {
    @has_gpu = await gpu.start()
    if @has_gpu == true {
      await gpu.lost()
      @has_gpu = none
    }

    await sleep(2s)
  }
}

task draw {
  run while @has_gpu == true and @screen is some(canvas)

  drill = Drill(Island(1))
  world = World(ground.survey(drill.island.terrain), drill)
  loop {
    seconds = F32(await Window.next_frame() / 1000)
    graphics.resize_to_display(canvas)
    pixels = vec2(F32(canvas.width), F32(canvas.height))
    pixel = max(terrain.extent.x / pixels.x, terrain.extent.y / pixels.y)
    camera = Camera2d { top_left: pixels * pixel * -0.5, size: pixels * pixel }
    minute = min(seconds, F32(high_water))
    world.draw(canvas, drill, Scene { camera, pixel, minute, tide: tide.level(minute), seconds })
  }
}

view Page() {
  <main>
    <canvas role="img" aria-label="A map of the island" on.mount={@screen = element}></canvas>
    if @has_gpu == false { <p>"This page needs WebGPU."</p> }
  </main>
}
