// Draws a frame, from far to near.
import browser
import graphics { Frame }
import shading { Camera2d, black }
import ../life/world { World, tick_seconds, ticks_a_second }
import ./air
import ./backdrop
import ./bees
import ./combs { Swap }
import ./cursor { Outline }
import ./flowers
import ./hives
import ./paint { Light }
import ./puddles
import ./trails
import ./verdicts

// The shaders' clock starts over each hour, before an F32 gets too coarse for a wingbeat.
const ticks_on_the_clock = 3600 * ticks_a_second

pub fn draw(
  canvas: HTMLCanvasElement,
  world: World,
  view: Camera2d,
  swap: Swap?,
  outlines: [Outline],
) {
  frame = Frame.new(canvas)
  light = Light {
    time: F32(world.tick % ticks_on_the_clock) * tick_seconds,
    lushness: world.weather.lushness,
    rainfall: world.weather.rainfall,
    pixel: view.size.y / F32(frame.height),
  }

  frame.render_to_screen(black, (edit pass) => {
    pass.camera = view
    pass.fill(pixel => {
      at = pixel.position_2d()
      backdrop.color_at(at, light) * air.daylight(at, pixel.uv, light)
    })

    hives.draw(edit pass, world, light)
    flowers.draw(edit pass, world.meadow, light)
    puddles.draw(edit pass, world, light)
    combs.draw(edit pass, world, swap, light)
    trails.draw(edit pass, world)
    bees.draw_grounded(edit pass, world, light)
    bees.draw_airborne(edit pass, world, light)
    air.draw_rain(edit pass, light)
    verdicts.draw(edit pass, world, light)
    cursor.draw(edit pass, outlines, light)
  })
}
