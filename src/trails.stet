// Draws the trails, as washes in a whole view and as engraved lines in a close one. It's given the
// marks, and never the seabed.
import parallel
import ./canvas { Canvas, Color, color, ruled }
import ./crust { Crust, Patch }
import ./field
import ./lens { Lens }
import ./outline { Point, point }
import ./plate { bare_bed }
import ./species

// The engraved lines are this many cells apart. They're fixed to the ground, and move with it.
// Near 0.707 they would fall in step with the cells' diagonals, and flicker.
const pitch = 0.77

// The patches around a point, each counted by how near it is. `slope` is that of the rust.
data Sample {
  bareness: F64 = 0.0,
  stain: F64 = 0.0,
  rust: F64 = 0.0,
  slope: Point = point(0, 0),
  paint: Color = bare_bed,
}

// The opacities of the bare bed and of the rust on one pixel.
data Inking { bed: F64, rust: F64, paint: Color }

// The opacities that a patch gives the bare bed and its rust.
fn bareness(patch: Patch) -> F64 { 0.75 * (F64(patch.cropped) / F64(crust.thickness)).sqrt() }
fn stain(patch: Patch) -> F64 { F64(patch.rust) / F64(patch.rust + 170) }

pub fn draw_whole(edit sheet: Canvas, marks: Crust) {
  // Ink goes only on a pixel whose own patch of salt has been marked.
  claim before Canvas.blend(_, x, y, _, _) {
    field.has(x - plate.plain_left, y - plate.plain_top)
      and marks.patches[(y - plate.plain_top) * field.width + x - plate.plain_left]
        != crust.Patch {}
  }

  for cell, patch in marks.patches {
    if patch.cropped == 0 and patch.rust == 0 { continue }
    (x, y) = plate.pixel_of(cell)
    sheet.blend(x, y, bare_bed, bareness(patch))
    sheet.blend(x, y, color(species.rust(patch.kind)), stain(patch))
  }
}

pub fn draw_close(edit sheet: Canvas, marks: Crust, view: Lens) {
  // Ink goes only inside the border, and where one of the 16 nearest patches has been marked.
  claim before Canvas.blend(_, x, y, _, _) {
    field.has(x - plate.plain_left, y - plate.plain_top)
      and is_near_mark(marks, view.ground_at(x, y))
  }

  inkings = parallel.filled_by(field.area, i => {
    (x, y) = plate.pixel_of(i)
    at = view.ground_at(x, y)
    if is_near_mark(marks, at) { some(engrave(sample(marks, at, view), at, view)) } else { none }
  })

  for i, inking in inkings {
    some(ink) = inking else continue
    (x, y) = plate.pixel_of(i)
    sheet.blend(x, y, bare_bed, ink.bed)
    sheet.blend(x, y, ink.paint, ink.rust)
  }
}

// As the view closes in, the washes of the whole plain turn into lines that swell with the tone.
// The bed's lines cross the rust's, and a furrow has a tint with a sharp edge.
fn engrave(here: Sample, at: Point, view: Lens) -> Inking {
  lines = view.detail(2.4, 4.0)
  scale = 0.5.sqrt() * view.zoom
  bed = ruled((at.x - at.y) * scale, pitch * view.zoom, here.bareness * 0.8) + here.bareness * 0.3
  hatching = ruled((at.x + at.y) * scale, pitch * view.zoom, here.stain * 0.85)
  rust = here.stain + (hatching - here.stain) * lines

  pixels_inside = (here.rust - F64(crust.furrow_rust)) * view.zoom / (here.slope.length() + 0.001)
  tint = 0.36 * view.detail(1.2, 3.0) * (0.5 + pixels_inside).clamp(0.0, 1.0)
  Inking {
    bed: here.bareness + (bed - here.bareness) * lines,
    rust: rust + (1.0 - rust) * tint,
    paint: here.paint,
  }
}

// The first of the four columns or rows whose middles are nearest to a coordinate.
fn first_of_four(coordinate: F64) -> Int { (coordinate - 1.5).floor().to_int_clamped() }

fn is_near_mark(marks: Crust, at: Point) -> Bool {
  (left, top) = (first_of_four(at.x), first_of_four(at.y))
  any y in top..top + 4, x in left..left + 4 {
    field.has(x, y) and marks.patches[field.index(x, y)] != Patch {}
  }
}

// The weights of four cells in a row, at `t` of the way from the second to the third, each with its
// slope. A straight mix is sharpest, and a cubic spline shows no corners when it's magnified.
fn weights(t: F64, roundness: F64) -> [(F64, F64); 4] {
  u = 1.0 - t
  [
    (roundness * u * u * u / 6.0, -u * u / 2.0),
    (u + roundness * (2.0 / 3.0 - t * t * (1.0 - t / 2.0) - u), t * (1.5 * t - 2.0)),
    (t + roundness * (2.0 / 3.0 - u * u * (1.0 - u / 2.0) - t), u * (2.0 - 1.5 * u)),
    (roundness * t * t * t / 6.0, t * t / 2.0),
  ]
}

fn sample(marks: Crust, at: Point, view: Lens) -> Sample {
  (left, top, roundness) = (first_of_four(at.x), first_of_four(at.y), view.detail(1.0, 3.5))
  across = weights(at.x - F64(left) - 1.5, roundness)
  var sum = Sample {}
  for row, (y_weight, y_slope) in weights(at.y - F64(top) - 1.5, roundness) {
    for column, (x_weight, x_slope) in across {
      if not field.has(left + column, top + row) { continue }
      patch = marks.patches[field.index(left + column, top + row)]
      (weight, rust) = (x_weight * y_weight, F64(patch.rust))
      sum.bareness += weight * bareness(patch)
      if patch.rust == 0 { continue }
      sum.stain += weight * stain(patch)
      sum.rust += weight * rust
      sum.slope += point(x_slope * y_weight, x_weight * y_slope) * rust
      if sum.rust > 0.0 {
        sum.paint = sum.paint.mix(color(species.rust(patch.kind)), weight * rust / sum.rust)
      }
    }
  }

  sum
}
