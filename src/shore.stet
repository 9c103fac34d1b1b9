// The true shore. This is the only drawing that's made from the seabed itself.
import ./canvas { Canvas, color, round_pen }
import ./field
import ./lens { Lens }
import ./outline { Outline, Point }
import ./plate
import ./seabed { Seabed }

pub const blue = color(0x1f66b8)

// Draws a thin line where water met land.
pub fn draw(edit sheet: Canvas, seabed: Seabed, view: Lens) {
  water = seabed.depths.map(depth => if depth > 0 { 1.0 } else { 0.0 })
  wetness = field.blurred(field.blurred(water, 1), 1)
  if view.is_whole() {
    draw_whole(edit sheet, seabed, wetness)
  } else {
    // It takes more smoothing to hide the cells' steps in a straight quay.
    draw_close(edit sheet, seabed, field.blurred(wetness, 2), view)
  }
}

fn draw_whole(edit sheet: Canvas, seabed: Seabed, wetness: [F64]) {
  for cell, wet in wetness {
    (x, y) = plate.pixel_of(cell)
    smooth = 1.25 - (wet - 0.5).abs() * 3.4

    // The blur that smooths the line would lose a small island, or the tip of a spit.
    sheet.blend(x, y, blue, if is_on_coast(seabed, cell) { max(smooth, 0.5) } else { smooth })
  }
}

fn is_on_coast(seabed: Seabed, cell: Int) -> Bool {
  field.neighbors(cell).any(next => (seabed.depths[next] > 0) != (seabed.depths[cell] > 0))
}

// The line is traced through each square of four cells' middles, and is never drawn over two pixels
// wide.
fn draw_close(edit sheet: Canvas, seabed: Seabed, wetness: [F64], view: Lens) {
  // However much it's smoothed, each cell stays on its own side of the line.
  levels = List.filled_by(field.area, cell => {
    if seabed.depths[cell] > 0 {
      max(wetness[cell] - 0.5, 0.02)
    } else {
      min(wetness[cell] - 0.5, -0.02)
    }
  })

  var line = Outline()
  for y in 1..field.height {
    for x in 1..field.width {
      square = [
        field.index(x - 1, y - 1),
        field.index(x, y - 1),
        field.index(x, y),
        field.index(x - 1, y),
      ]
      var crossings = List<Point>()
      for i, from in square {
        to = square[(i + 1) % 4]
        if (levels[from] > 0.0) == (levels[to] > 0.0) { continue }
        share = levels[from] / (levels[from] - levels[to])
        crossings.push(view.on_plate(field.center(from).mix(field.center(to), share)))
      }

      for ends in crossings.chunks(2) { line.push(copy ends) }
    }
  }

  // It starts out with as much ink as the whole plate's line has.
  sheet.stroke(line, round_pen(blue, 1.4 + 0.6 * view.detail(1.0, 2.0)))
}

test "the line runs between water and land, and nowhere else" {
  strait = Seabed { depths: List.filled_by(field.area, cell => max(cell % field.width - 99, 0)) }
  white = color(0xffffff)
  var sheet = Canvas(plate.width, plate.height, white)
  draw(edit sheet, strait, lens.whole)
  for x in 0..field.width {
    expect (sheet.pixel(plate.plain_left + x, 500) != white) == (x is 99..=100)
  }
}

test "the smallest island is marked in blue" {
  islet = field.index(600, 400)
  sea = Seabed { depths: List.filled_by(field.area, cell => if cell == islet { 0 } else { 50 }) }
  var sheet = Canvas(plate.width, plate.height, color(0xffffff))
  draw(edit sheet, sea, lens.whole)
  pixel = sheet.pixel(plate.plain_left + 600, plate.plain_top + 400)
  expect Int(pixel.blue) > Int(pixel.red) + 40
}

test "a coast of any shape is blue all along, and the line stays thin" {
  // Each of the 512 shapes that fit in a square of 3 cells is tried as land, and as water.
  is_pond = each(true, false)
  is_wet = List.filled_by(field.area, cell => {
    (x, y) = (cell % field.width, cell / field.width)
    shape = (y / 10 * 128 + x / 10) % 512
    is_pond == (x % 10 < 3 and y % 10 < 3 and (shape >> (y % 10 * 3 + x % 10)) & 1 == 1)
  })

  white = color(0xffffff)
  var sheet = Canvas(plate.width, plate.height, white)
  draw(edit sheet, Seabed { depths: is_wet.map(wet => if wet { 1 } else { 0 }) }, lens.whole)
  to_coast =
    field.distances(cell => field.neighbors(cell).any(next => is_wet[next] != is_wet[cell]))
  for cell, distance in to_coast {
    pixel = sheet.pixel(plate.plain_left + cell % field.width, plate.plain_top + cell / field.width)
    if distance == 0.0 { expect Int(pixel.blue) > Int(pixel.red) + 40 }
    if distance > 1.0 { expect pixel == white }
  }
}

test "a close view's line is as thin, and goes around the smallest island too" {
  view = Lens { corner: outline.point(40, 350), zoom: each(2.0, 8.0) }
  islet = field.index(150, 400)
  depths = List.filled_by(field.area, cell => if cell == islet {
    0
  } else {
    max(cell % field.width - 99, 0)
  })

  white = color(0xffffff)
  var sheet = Canvas(plate.width, plate.height, white)
  sheet.mask(plate.opening)
  draw(edit sheet, Seabed { depths }, view)

  coast = view.on_plate(outline.point(100, 0)).x.to_int_clamped()
  var on_islet = 0
  for y in 0..plate.height {
    for x in 0..plate.width {
      pixel = sheet.pixel(x, y)
      if (view.ground_at(x, y) - field.center(islet)).length() < 1.0 {
        if Int(pixel.blue) > Int(pixel.red) + 40 { on_islet += 1 }
      } else {
        is_line = coast - 1 <= x <= coast and plate.opening.top <= y < plate.opening.bottom
        expect pixel == if is_line { blue } else { white }
      }
    }
  }

  expect on_islet >= 4
}
