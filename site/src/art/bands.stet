// A scent as a row of colored bands. Bees, combs and hives all wear theirs in the same order, so
// that they can be compared by eye.
import shading { Rgb, saturate }
import ../rules/scent { Scent, whole }
import ./paint { ink, note_colors }

// The five edges between the six bands, from 0 to 1.
pub data Bands { edges: [F32; 5] }

pub fn Bands.of(smell: Scent) -> Bands {
  var edges: [F32; 5] = [0; 5]
  for edge in 0..5 { edges[edge] = F32(smell.edges[edge + 1]) / F32(whole) }
  Bands { edges }
}

// `along` runs from 0 to 1 across the bands. `pixel` and `seam` are widths on the same scale, the
// second being that of the dark line between two bands.
pub fn Bands.color_at(self, along: F32, pixel: F32, seam: F32) -> Rgb {
  var color = note_colors[0], to_edge: F32 = 1
  for edge in 0..5 {
    color = color.mix(note_colors[edge + 1], saturate((along - @edges[edge]) / pixel + 0.5))
    to_edge = min(to_edge, (along - @edges[edge]).abs())
  }

  color.mix(ink, saturate((seam / 2 - to_edge) / pixel + 0.5) * saturate(seam / pixel))
}
