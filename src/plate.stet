// Lays out a plate of the field guide.
import shading
import ./canvas { Canvas, Color, Window, color, round_pen }
import ./field
import ./outline { Point, point }

pub const width = 1920
pub const height = 1080

// The plain's top left corner on the plate.
pub const plain_left = (width - field.width) / 2
pub const plain_top = 122

// The pixels inside the border. There's one for each cell of the plain.
pub const opening = Window {
  left: plain_left,
  top: plain_top,
  right: plain_left + field.width,
  bottom: plain_top + field.height,
}

const paper = color(0xefe6d2)
pub const ink = color(0x2e2620)
pub const faded_ink = color(0x54463a)
pub const bare_bed = color(0xd9c7a2)  // What shows where the salt is cropped.
const salt = color(0xfdfcf8)
const salt_shadow = color(0xb9b4a8)

// The paper, with the bare salt and its border, and no words or portraits.
pub fn blank() -> Canvas {
  var sheet = Canvas(width, height, paper)
  for y in 0..height {
    for x in 0..width {
      grain = F64(shading.random(y * width + x))
      sheet.blend(x, y, ink, 0.02 * grain + 0.012 * field.noise(point(F64(x), F64(y)), 240.0, 2))
    }
  }

  draw_salt(edit sheet)
  draw_border(edit sheet)
  sheet
}

pub fn on_plate(p: Point) -> Point { p + point(F64(plain_left), F64(plain_top)) }

// The pixel that shows a cell in a whole view. A close view numbers its pixels in the same way.
pub fn pixel_of(cell: Int) -> (Int, Int) {
  (plain_left + cell % field.width, plain_top + cell / field.width)
}

// The salt is the same for every seed, so it can give nothing of the seabed away.
fn draw_salt(edit sheet: Canvas) {
  for cell in 0..field.area {
    (x, y) = pixel_of(cell)
    drift = drift_at(field.center(cell))
    crack = crack_at(field.center(cell), drift, 1.0)
    stipple = if has_speck(cell, drift) { 0.3 } else { 0.0 }
    sheet.blend(x, y, salt_in(0.03 + 0.04 * drift + 0.3 * crack + stipple), 1.0)
  }
}

pub fn salt_in(shadow: F64) -> Color { salt.mix(salt_shadow, shadow) }
pub fn drift_at(at: Point) -> F64 { field.noise(at.times(point(0.5, 1.0)), 110.0, 3) }
pub fn has_speck(cell: Int, drift: F64) -> Bool { F64(shading.random(cell)) < 0.012 + 0.04 * drift }

// A greater `fineness` makes the cracks narrower.
pub fn crack_at(at: Point, drift: F64, fineness: F64) -> F64 {
  max(0.0, 1.0 - field.noise(at, 26.0, 2).abs() * 45.0 * fineness) * max(0.0, drift + 0.25)
}

// A chart's border: two rules, with a checkered scale between them.
fn draw_border(edit sheet: Canvas) {
  near = on_plate(point(0, 0))
  far = on_plate(point(F64(field.width), F64(field.height)))
  for (gap, weight) in [(0.5, 1.0), (5.5, 1.0), (10.0, 2.0)] {
    sheet.stroke(
      outline.rectangle(near - point(gap, gap), far + point(gap, gap)),
      round_pen(ink, weight),
    )
  }

  for x in 0..field.width by 80 {
    for y in [near.y - 4.0, far.y + 2.0] {
      from = point(near.x + F64(x) + 20.0, y)
      sheet.fill(outline.rectangle(from, from + point(40, 2)), ink)
    }
  }

  for y in 0..field.height by 80 {
    for x in [near.x - 4.0, far.x + 2.0] {
      from = point(x, near.y + F64(y))
      sheet.fill(outline.rectangle(from, from + point(2, 40)), ink)
    }
  }
}
