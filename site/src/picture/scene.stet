// Draws the world, from the sand upward.
import browser
import graphics { Frame, RenderPass }
import shading { Rgb, Vec2, black, noise, rgb, vec2, white }
import ../desert/day
import ../desert/outlook { Outlook }
import ../desert/world { World }
import ./ants
import ./camera { Camera }
import ./diagram { Diagram }
import ./dust
import ./insects
import ./light { Light }
import ./lines
import ./plants
import ./sand
import ./way

// `between` is how far the moment that's drawn has gone from the last tick to this one.
pub fn draw(
  canvas: HTMLCanvasElement,
  world: World,
  camera: Camera,
  followed: Int?,
  her_outlook: Outlook?,
  between: F32,
) {
  frame = Frame.new(canvas)
  bounds = camera.bounds()
  time = (F32(world.day.tick) + between) / F32(day.ticks_per_second)
  light = Light.new(world.day, time, bounds.size.y / F32(frame.height), camera.zoom)
  frame.render_to_screen(black, (edit pass) => {
    pass.camera = bounds
    draw_layers(edit pass, world, followed, her_outlook, between, light)
  })
}

fn draw_layers(
  edit pass: RenderPass,
  world: World,
  followed: Int?,
  her_outlook: Outlook?,
  between: F32,
  light: Light,
) {
  var diagrams = List<Diagram>()
  if followed is some(id) and world.foragers[id].is_out() {
    diagrams.push(Diagram.of(world.foragers[id], her_outlook, world.day.sun(), between))
  }

  pass.fill(pixel => {
    at = pixel.position_2d()
    sand.color_at(at + shimmer(at, light), light) * vignette(pixel.uv)
  })

  lines.draw(edit pass, world.tracks.marks, followed, light)
  plants.draw_stalks(edit pass, world.shade.stalks, light)
  insects.draw(edit pass, world.food.carcasses, light)
  diagram.draw(edit pass, diagrams, light)
  way.draw(edit pass, her_outlook, world.day, light)
  ants.draw(edit pass, world.foragers.filter(worker => worker.is_out()), between, light)
  plants.draw_frond(edit pass, world.shade.frond, light)
  dust.draw(edit pass, world.wind, between, light)
}

// How far the rising air bends the view of the sand, in steps.
fn shimmer(at: Vec2, light: Light) -> Vec2 {
  rising = at * vec2(0.04, 0.09) + vec2(0, light.time * 1.7)
  vec2(noise(rising) - 0.5, noise(rising + 31) - 0.5) * (light.glare * 2.2)
}

fn vignette(uv: Vec2) -> Rgb {
  white.mix(rgb(0.62, 0.48, 0.5), (uv - 0.5).length_squared() * 1.3)
}
