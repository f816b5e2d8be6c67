// The canvas, and the loop that moves the valley and draws it there.
import browser
import gpu
import graphics
import shading { Camera2d, Vec2, vec2 }
import extra/gestures
import extra/zoomable/buttons
import ../picture/lens { Lens, closest_zoom }
import ../picture/scene { Scene, Shot }
import ./fear_key { FearKey }
import ./game
import ./hand

var screen: HTMLCanvasElement? = none
var lens = Lens()

// What the last frame showed.
var camera: Camera2d? = none

// A mouse aims at the pixel that it's resting on, and the keyboard at the middle. The valley can
// move under either, so `aim` runs at each frame.
type Aimer = nobody | mouse(pixel: Vec2) | keyboard

var aimer = Aimer.nobody

var has_gpu: Bool? = none

// A browser may take its GPU away, as after a long sleep, and then have none for a while. The
// valley lives on the CPU, so it goes on from where it was.
task find_gpu {
  loop {
    @has_gpu = await gpu.start()
    if @has_gpu == true {
      await gpu.lost()
      @has_gpu = none
    }

    await sleep(2s)
  }
}

task play {
  run while @has_gpu == true and @screen is some(canvas)

  scene = Scene(game.valley.land)
  var last_frame = await Window.next_frame()
  loop {
    now = await Window.next_frame()

    // A hidden tab gets no frames, so the gap is limited.
    seconds = F32(min(now - last_frame, 100.0) / 1000.0)
    last_frame = now
    game.pass_time(seconds)
    follow_watched_bird(seconds * game.pace.speed)
    aim()

    graphics.resize_to_display(canvas)
    shot = Shot {
      camera: @lens.camera(vec2(F32(canvas.width), F32(canvas.height))),
      attention: hand.attention,
      fears: hand.mapped_fears,
      ahead: game.unspent_seconds,
    }

    @camera = shot.camera
    scene.draw(canvas, game.valley, game.survey, shot)
  }
}

// In the page's pixels, as events give them.
fn canvas_size() -> Vec2 {
  canvas = @screen else return vec2(1, 1)
  vec2(F32(max(canvas.client_width, 1)), F32(max(canvas.client_height, 1)))
}

fn pixel_of(event: PointerEvent) -> Vec2 { vec2(F32(event.x), F32(event.y)) }

fn aim() {
  size = canvas_size()
  match @aimer {
    :nobody => hand.hover(none)
    :mouse(pixel) => hand.hover(@lens.place_at(pixel, size))
    :keyboard => hand.hover(@lens.place_at(size / 2, size))
  }
}

fn aim_with(chosen: Aimer) {
  @aimer = chosen
  aim()
}

fn follow(motion: gestures.Motion) {
  to = vec2(F32(motion.x), F32(motion.y))
  @lens.drag(to - vec2(F32(motion.dx), F32(motion.dy)), to, F32(motion.scale), canvas_size())
}

fn follow_watched_bird(seconds: F32) {
  index = hand.watched_bird else return
  @lens.drift_toward(game.valley.birds[index].at, seconds * 1.5, canvas_size())
}

fn zoom_by(scale: F64) {
  size = canvas_size()
  @lens.drag(size / 2, size / 2, F32(scale), size)
}

fn press_key(event: KeyEvent) {
  size = canvas_size()
  if gestures.key(event, F64(size.x), F64(size.y)) is some(motion) {
    event.prevent_default()
    follow(motion)
    aim_with(:keyboard)
  } else if event.key == "Enter" and not event.repeat {
    hand.tap(@lens.place_at(size / 2, size))
    aim_with(:keyboard)
  }
}

// The children float over the canvas.
pub view Stage(children: view()) {
  var pointers = gestures.Pointers()

  <div class="stage">
    <canvas
      role="img"
      aria-label="The valley. Plus and minus zoom, the arrows pan, and Enter uses your tool in the middle."
      tabindex="0"
      on.mount={@screen = element}
      on.keydown={press_key(event)}
      on.keyup={if event.key == "Tab" { aim_with(:keyboard) }}
      on.blur={if @aimer is :keyboard { aim_with(:nobody) }}
      on.pointerdown={if event.button == 0 { @pointers.press(event) }}
      on.pointermove={
        if @pointers.move(event) is some(motion) { follow(motion) }

        // A finger only aims to read the map of fear.
        aim_with(
          if event.touch and not hand.shows_fear { :nobody } else { :mouse(pixel_of(event)) }
        )
      }
      on.pointerleave={aim_with(:nobody)}
      on.pointerup={
        if @pointers.lift(event) { hand.tap(@lens.place_at(pixel_of(event), canvas_size())) }
      }
      on.pointercancel={@pointers.cancel(event)}
      on.wheel.prevent={follow(gestures.wheel(event, always_zooms: true))}
    ></canvas>
    if @has_gpu == false { <p class="no-gpu">"This page needs WebGPU."</p> }
    if hand.mapped_fears is some(all) and @camera is some(camera) {
      <FearKey all={all} camera={camera}/>
    }
    <buttons.Buttons
      can_zoom_in={@lens.zoom < closest_zoom}
      can_zoom_out={@lens.zoom > 1}
      on.zoom={zoom_by(value)}
    />
    children()
  </div>
}
