// A mark for each decision at a door: a ring for a bee who's let in, and a cross for one who isn't.
// The guards' two kinds of mistake get larger marks, in the color of whoever it really was. A
// robber who slips in, with no decision at all, gets an arrowhead that darts into her gap.
import gpu
import graphics { RenderPass }
import shading { Quad, Rgb, Rgba, Vec2, smoothstep, srgb, vec2, white }
import ../life/records { Caller, Check, Slip }
import ../life/world { World }
import ./paint { Brush, Light, stroke }

const ticks_shown = 48

type Shape = ring | cross | arrowhead

// `age` runs from 0 to 1.
data Mark { at: Vec2, age: F32, size: F32, color: Rgb, shape: Shape }

pub fn draw(edit pass: RenderPass, world: World, light: Light) {
  marks = world.checks
    .filter(check => world.tick - check.tick < ticks_shown)
    .map(check => mark_for(check, F32(world.tick - check.tick) / F32(ticks_shown)))
  arrowheads = world.slips
    .filter(slip => world.tick - slip.tick < ticks_shown)
    .map(slip => arrowhead_for(slip, F32(world.tick - slip.tick) / F32(ticks_shown)))
  pass.draw_quads(
    gpu.Buffer.of(marks + arrowheads),
    :premultiplied,
    mark => Quad.square(mark.at, mark.size * 2 + 4),
    (pixel, mark) => mark.color_at(pixel.position_2d() - mark.at, light),
  )
}

fn mark_for(check: Check, age: F32) -> Mark {
  is_mistake = check.refuses_a_sister() or check.admits_a_robber()
  Mark {
    at: check.at - vec2(0, 14),
    age,
    size: if is_mistake { 16 } else { 8 },
    color: if is_mistake { srgb(check.caller.hex) } else { white },
    shape: if check.is_admitted { :ring } else { :cross },
  }
}

fn arrowhead_for(slip: Slip, age: F32) -> Mark {
  Mark {
    at: slip.at - vec2(0, 24 + age * 30),
    age,
    size: 16,
    color: srgb(Caller.robber.hex),
    shape: :arrowhead,
  }
}

fn Mark.color_at(self, at: Vec2, light: Light) -> Rgba {
  var brush = Brush { pixel: light.pixel }
  if @shape == :ring {
    brush.fill((at.length() - @size * (0.7 + @age * 1.1)).abs() - @size * 0.13 * (1 - @age), @color)
  } else if @shape == :arrowhead {
    arrowhead = max(at.x.abs() * 0.89 - at.y * 0.45 - @size * 0.36, at.y - @size * 0.55)
    brush.outlined(arrowhead - 2.4, white, 1)
    brush.fill(arrowhead, @color)
  } else {
    arm = @size * 0.55 * smoothstep(-0.1, 0.2, @age)
    brush.outlined(stroke(at.abs(), Vec2.zero(), vec2(arm, arm), @size * 0.18), @color, 1)
  }

  brush.color * smoothstep(1, 0.5, @age)
}
