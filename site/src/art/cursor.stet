// What the viewer is pointing at or holding, outlined over the scene.
import gpu
import graphics { RenderPass }
import shading { Quad, Rgb, Rgba, Vec2, white }
import ./paint { Brush, Light, box, ellipse }

// A box with round corners, or else an ellipse.
pub data Outline { center: Vec2, half_size: Vec2, is_box: Bool = false, color: Rgb = white }

pub fn draw(edit pass: RenderPass, outlines: [Outline], light: Light) {
  pass.draw_quads(
    gpu.Buffer.of(outlines),
    :premultiplied,
    outline => Quad.rectangle(outline.center, outline.half_size * 2 + 16, 0),
    (pixel, outline) => outline.color_at(pixel.position_2d() - outline.center, light),
  )
}

fn Outline.color_at(self, at: Vec2, light: Light) -> Rgba {
  var brush = Brush { pixel: light.pixel }
  distance = if @is_box { box(at, @half_size, 6) } else { ellipse(at, @half_size) }
  brush.shadow(distance.abs() - 2.5, 3, 0.5)
  brush.fill(distance.abs() - 1.6, @color)
  brush.color
}
