// Draws the valley, from the ground up.
import browser
import gpu
import graphics { Frame, RenderPass }
import shading { Camera2d, Quad, Vec2, black }
import ../life/land { Land }
import ../life/valley { Valley }
import ../survey/survey { Survey }
import ./birds
import ./bites
import ./butterflies
import ./cloth { Cloth }
import ./ground
import ./light { Light }
import ./plants { Crown }

// What never moves is sent to the GPU only once.
pub type Scene { crowns: gpu.Buffer<Crown>, flowers: gpu.Buffer<Vec2> }

pub fn Scene.new(land: Land) -> Scene {
  Scene { crowns: gpu.Buffer.of(plants.crowns(land)), flowers: gpu.Buffer.of(land.flowers) }
}

// The frame falls `ahead` seconds after the valley's last tick.
pub fn Scene.draw(
  self,
  canvas: HTMLCanvasElement,
  camera: Camera2d,
  valley: Valley,
  survey: Survey,
  ahead: F32,
) {
  frame = Frame.new(canvas)
  light = Light(valley.time, ahead, camera.size.y / F32(frame.height))
  quilt = Cloth(survey)
  frame.render_to_screen(black, (edit pass) => {
    pass.camera = camera
    pass.fill(pixel => ground.color_at(pixel.position_2d(), quilt, light))
    @draw_plants(edit pass, light)
    draw_butterflies(edit pass, valley, ahead, light)
    draw_bites(edit pass, valley, ahead, light)
    draw_birds(edit pass, valley, ahead, light)
  })
}

fn Scene.draw_plants(self, edit pass: RenderPass, light: Light) {
  pass.draw_quads(
    @flowers,
    :alpha,
    flower => Quad.square(flower, plants.flower_radius),
    (pixel, flower) => plants.flower_color(flower, pixel.position_2d(), light),
  )
  pass.draw_quads(
    @crowns,
    :alpha,
    crown => crown.shadow_quad(light),
    (pixel, _) => plants.round_shadow(pixel.uv, light),
  )
  pass.draw_quads(
    @crowns,
    :alpha,
    crown => crown.quad(),
    (pixel, crown) => crown.color_at(pixel.position_2d(), light),
  )
}

fn draw_butterflies(edit pass: RenderPass, valley: Valley, ahead: F32, light: Light) {
  figures = gpu.Buffer.of(
    valley.population.butterflies.map(one => butterflies.Figure(one.wings, one.body, ahead))
  )
  pass.draw_quads(
    figures,
    :alpha,
    figure => figure.shadow_quad(light),
    (pixel, _) => butterflies.shadow_color(pixel.uv, light),
  )
  if light.darkness > 0 {
    pass.draw_quads(
      figures,
      :add,
      figure => Quad.square(figure.at, 7),
      (pixel, figure) => figure.glow(pixel.uv, light),
    )
  }

  pass.draw_quads(
    figures,
    :premultiplied,
    figure => figure.quad(),
    (pixel, figure) => figure.color_at(pixel.uv, light),
  )
}

fn draw_bites(edit pass: RenderPass, valley: Valley, ahead: F32, light: Light) {
  motes = gpu.Buffer.of(valley.bites.flat_map(bite => bites.motes(bite, valley.time, ahead)))
  pass.draw_quads(
    motes,
    :alpha,
    mote => mote.quad(),
    (pixel, mote) => mote.color_at(pixel.uv, light),
  )
}

fn draw_birds(edit pass: RenderPass, valley: Valley, ahead: F32, light: Light) {
  figures = gpu.Buffer.of(valley.birds.map(bird => birds.Figure(bird, ahead)))
  pass.draw_quads(
    figures,
    :alpha,
    figure => figure.shadow_quad(light),
    (pixel, figure) => figure.shadow_color(pixel.uv, light),
  )
  pass.draw_quads(
    figures,
    :alpha,
    figure => figure.quad(),
    (pixel, figure) => figure.color_at(pixel.uv, light),
  )
}
