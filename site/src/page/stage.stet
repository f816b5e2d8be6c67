// The canvas, and the loop that moves the valley and draws it there.
import browser
import gpu
import graphics
import shading { vec2 }
import ../picture/lens { Lens }
import ../picture/scene { Scene }
import ./game

var screen: HTMLCanvasElement? = none
var has_gpu: Bool? = none

// A browser may take its GPU away, as after a long sleep, and then have none for a while. The
// valley lives on the CPU, so it goes on from where it was.
task find_gpu {
  loop {
    @has_gpu = await gpu.start()
    if @has_gpu == true {
      await gpu.lost()
      @has_gpu = none
    }

    await sleep(2s)
  }
}

task play {
  run while @has_gpu == true and @screen is some(canvas)

  scene = Scene(game.valley.land)
  var last_frame = await Window.next_frame()
  loop {
    now = await Window.next_frame()

    // A hidden tab gets no frames, so the gap is limited.
    game.pass_time(F32(min(now - last_frame, 100.0) / 1000.0))
    last_frame = now
    graphics.resize_to_display(canvas)
    camera = Lens().camera(vec2(F32(canvas.width), F32(canvas.height)))
    scene.draw(canvas, camera, game.valley, game.survey, game.unspent_seconds)
  }
}

pub view Stage() {
  <canvas role="img" aria-label="The valley" on.mount={@screen = element}></canvas>
  if @has_gpu == false { <p>"This page needs WebGPU."</p> }
}
