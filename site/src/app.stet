// The page.
import browser
import gpu
import graphics
import shading { vec2 }
import ./life/dice { Dice }
import ./life/land { Land }
import ./picture/lens { Lens }
import ./picture/scene { Scene }

var screen: HTMLCanvasElement? = none
var has_gpu: Bool? = none

// A browser may take its GPU away, as after a long sleep, and then have none for a while.
task find_gpu {
  loop {
    @has_gpu = await gpu.start()
    if @has_gpu == true {
      await gpu.lost()
      @has_gpu = none
    }

    await sleep(2s)
  }
}

task play {
  run while @has_gpu == true and @screen is some(canvas)

  var dice = Dice(1)
  scene = Scene(Land(edit dice))
  loop {
    now = await Window.next_frame()
    graphics.resize_to_display(canvas)
    scene.draw(
      canvas,
      Lens().camera(vec2(F32(canvas.width), F32(canvas.height))),
      F32(now / 1000.0),
    )
  }
}

view Page() {
  <main>
    <canvas role="img" aria-label="The valley" on.mount={@screen = element}></canvas>
    if @has_gpu == false { <p>"This page needs WebGPU."</p> }
  </main>
}
