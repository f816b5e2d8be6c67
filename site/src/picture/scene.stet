// Draws the valley, from the ground up.
import browser
import gpu
import graphics { Frame, RenderPass }
import shading { Camera2d, Quad, Vec2, black }
import ../life/land { Land }
import ../life/valley { Valley }
import ../survey/fears { Fear }
import ../survey/survey { Survey }
import ./birds
import ./bites
import ./butterflies
import ./cloth { Cloth }
import ./fear_map { FearMap }
import ./fireflies
import ./ground
import ./light { Light }
import ./markers { Attention }
import ./plants { Crown }

// What never moves is sent to the GPU only once.
pub type Scene { crowns: gpu.Buffer<Crown>, flowers: gpu.Buffer<Vec2> }

pub fn Scene.new(land: Land) -> Scene {
  Scene { crowns: gpu.Buffer.of(plants.crowns(land)), flowers: gpu.Buffer.of(land.flowers) }
}

// What one frame shows. It falls `ahead` seconds after the valley's last tick. If it has `fears`,
// they shade the ground in place of the fashions' dye.
pub data Shot { camera: Camera2d, attention: Attention, fears: List<Fear>?, ahead: F32 }

pub fn Scene.draw(self, canvas: HTMLCanvasElement, valley: Valley, survey: Survey, shot: Shot) {
  frame = Frame.new(canvas)
  light = Light(valley.time, shot.ahead, shot.camera.size.y / F32(frame.height))
  frame.render_to_screen(black, (edit pass) => {
    pass.camera = shot.camera
    draw_ground(edit pass, Cloth(survey), shot, light)
    @draw_plants(edit pass, light)
    if light.darkness > 0 { draw_fireflies(edit pass, light) }
    draw_markers(edit pass, valley, shot, light)
    draw_butterflies(edit pass, valley, shot, light)
    draw_bites(edit pass, valley, shot.ahead, light)
    draw_birds(edit pass, valley, shot.ahead, light)
  })
}

fn draw_ground(edit pass: RenderPass, quilt: Cloth, shot: Shot, light: Light) {
  if shot.fears is some(all) {
    map = FearMap(all)
    pass.fill(pixel => ground.mapped(pixel.position_2d(), map, quilt, light))
  } else {
    pass.fill(pixel => ground.dyed(pixel.position_2d(), quilt, light))
  }
}

fn Scene.draw_plants(self, edit pass: RenderPass, light: Light) {
  pass.draw_quads(
    @flowers,
    :alpha,
    flower => Quad.square(flower, plants.flower_radius),
    (pixel, flower) => plants.flower_color(flower, pixel.position_2d(), light),
  )
  pass.draw_quads(
    @crowns,
    :alpha,
    crown => crown.shadow_quad(light),
    (pixel, _) => plants.round_shadow(pixel.uv, light),
  )
  pass.draw_quads(
    @crowns,
    :alpha,
    crown => crown.quad(),
    (pixel, crown) => crown.color_at(pixel.position_2d(), light),
  )
}

fn draw_fireflies(edit pass: RenderPass, light: Light) {
  swarm = gpu.Buffer.of(fireflies.swarm(light))
  pass.draw_quads(swarm, :add, fly => fly.quad(), (pixel, fly) => fly.color_at(pixel.uv))
}

fn draw_markers(edit pass: RenderPass, valley: Valley, shot: Shot, light: Light) {
  rings = gpu.Buffer.of(markers.all(valley, shot.attention, shot.ahead))
  pass.draw_quads(
    rings,
    :alpha,
    ring => ring.quad(),
    (pixel, ring) => ring.color_at(pixel.position_2d(), light),
  )
}

fn draw_butterflies(edit pass: RenderPass, valley: Valley, shot: Shot, light: Light) {
  figures = gpu.Buffer.of(
    valley.population.butterflies.map(one => butterflies.Figure(one.wings, one.body, shot.ahead))
  )
  pass.draw_quads(
    figures,
    :alpha,
    figure => figure.shadow_quad(light),
    (pixel, _) => butterflies.shadow_color(pixel.uv, light),
  )

  // The roosts' glow would falsify the map of fear.
  if light.darkness > 0 and shot.fears is none {
    pass.draw_quads(
      figures,
      :add,
      figure => Quad.square(figure.at, 7),
      (pixel, figure) => figure.glow(pixel.uv, light),
    )
  }

  pass.draw_quads(
    figures,
    :premultiplied,
    figure => figure.quad(),
    (pixel, figure) => figure.color_at(pixel.uv, light),
  )
}

fn draw_bites(edit pass: RenderPass, valley: Valley, ahead: F32, light: Light) {
  motes = gpu.Buffer.of(valley.bites.flat_map(bite => bites.motes(bite, valley.time, ahead)))
  pass.draw_quads(
    motes,
    :alpha,
    mote => mote.quad(),
    (pixel, mote) => mote.color_at(pixel.uv, light),
  )
}

fn draw_birds(edit pass: RenderPass, valley: Valley, ahead: F32, light: Light) {
  figures = gpu.Buffer.of(valley.birds.map(bird => birds.Figure(bird, ahead)))
  pass.draw_quads(
    figures,
    :alpha,
    figure => figure.shadow_quad(light),
    (pixel, figure) => figure.shadow_color(pixel.uv, light),
  )
  pass.draw_quads(
    figures,
    :alpha,
    figure => figure.quad(),
    (pixel, figure) => figure.color_at(pixel.uv, light),
  )
}
