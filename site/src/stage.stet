// Keeps hold of the GPU, and draws the session on the map's canvas each frame.
import browser
import gpu
import graphics
import shading { Vec2, gray, srgb, vec2 }
import extra/gestures { Motion }
import ./aim { Aim }
import ./clock
import ./ground
import ./highlight
import ./scene { Scene }
import ./session
import ./suggestion
import ./viewport { Viewport }
import ./world { World }

var screen: HTMLCanvasElement? = none
pub var has_gpu: Bool? = none
pub var viewport = Viewport(session.drill.island, Vec2.zero())

live aim_glows = if session.aim is some(aim) {
  highlight.glows(session.drill, aim, gray(0.8))
} else {
  []
}

live suggestion_glows = if suggestion.work is some(work) {
  highlight.glows(session.drill, Aim.of_work(work), srgb(0xffc94d))
} else {
  []
}

live sheet_glows = if session.sheet_home is some(home) {
  highlight.sheet_glows(session.drill, home)
} else {
  []
}

pub fn draw_on(canvas: HTMLCanvasElement) { @screen = canvas }

pub fn follow(motion: Motion) { @viewport.follow(motion) }

pub fn center_on(at: Vec2) { @viewport.center_on(at) }

pub fn show_all() { @viewport.zoom_by(0.0) }

pub fn zoom_by(scale: F64) { @viewport.zoom_by(scale) }

// A browser may take its GPU away, as after a long sleep, and then have none for a while.
task find_gpu {
  loop {
    @has_gpu = await gpu.start()
    if @has_gpu == true {
      await gpu.lost()
      @has_gpu = none
    }

    await sleep(2s)
  }
}

task draw {
  run while @has_gpu == true and @screen is some(canvas)
  restart on session.chart

  @viewport = Viewport(session.drill.island, size_of(canvas))
  relief = ground.survey(session.drill.island.terrain)
  var world = World(relief, session.drill), edition = session.edition
  loop {
    now = await Window.next_frame()
    if edition != session.edition {
      (world, edition) = (World(relief, session.drill), session.edition)
    }

    graphics.resize_to_display(canvas)
    resized = @viewport.resized(size_of(canvas))
    if resized != @viewport { @viewport = resized }
    world.draw(
      canvas,
      session.drill,
      @sheet_glows + @suggestion_glows + @aim_glows,
      scene_at(canvas, now),
    )
  }
}

fn size_of(canvas: HTMLCanvasElement) -> Vec2 {
  vec2(F32(canvas.client_width), F32(canvas.client_height))
}

fn scene_at(canvas: HTMLCanvasElement, milliseconds: F64) -> Scene {
  camera = @viewport.camera()
  pixel = camera.size.y / F32(max(canvas.height, 1))
  (minute, sea) = (F32(clock.playhead.minute), session.drill.works.sea)

  // The seconds start over each hour, before an F32 gets too coarse to move the waves smoothly.
  seconds = F32(milliseconds / 1000.0 % 3600.0)
  Scene {
    camera,
    pixel,
    minute,
    reading: F32(clock.minute),
    tide: sea.level(minute),
    highest_tide: sea.highest(),
    seconds,
  }
}
