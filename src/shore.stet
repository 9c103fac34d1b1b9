// The true shore. This is the only drawing that's made from the seabed itself.
import ./canvas { Canvas, color }
import ./field
import ./plate
import ./seabed { Seabed }

pub const blue = color(0x1f66b8)

// Draws a thin line where water met land.
pub fn draw(edit sheet: Canvas, seabed: Seabed) {
  wetness = field.blurred(seabed.depths.map(depth => if depth > 0 { 1.0 } else { 0.0 }), 1)
  for cell, wet in field.blurred(wetness, 1) {
    (x, y) = (plate.plain_left + cell % field.width, plate.plain_top + cell / field.width)
    smooth = 1.25 - (wet - 0.5).abs() * 3.4

    // The blur that smooths the line would lose a small island, or the tip of a spit.
    sheet.blend(x, y, blue, if is_on_coast(seabed, cell) { max(smooth, 0.5) } else { smooth })
  }
}

fn is_on_coast(seabed: Seabed, cell: Int) -> Bool {
  field.neighbors(cell).any(next => (seabed.depths[next] > 0) != (seabed.depths[cell] > 0))
}

test "the line runs between water and land, and nowhere else" {
  strait = Seabed { depths: List.filled_by(field.area, cell => max(cell % field.width - 99, 0)) }
  white = color(0xffffff)
  var sheet = Canvas(plate.width, plate.height, white)
  draw(edit sheet, strait)
  for x in 0..field.width {
    expect (sheet.pixel(plate.plain_left + x, 500) != white) == (x is 99..=100)
  }
}

test "the smallest island is marked in blue" {
  islet = field.index(600, 400)
  sea = Seabed { depths: List.filled_by(field.area, cell => if cell == islet { 0 } else { 50 }) }
  var sheet = Canvas(plate.width, plate.height, color(0xffffff))
  draw(edit sheet, sea)
  pixel = sheet.pixel(plate.plain_left + 600, plate.plain_top + 400)
  expect Int(pixel.blue) > Int(pixel.red) + 40
}

test "a coast of any shape is blue all along, and the line stays thin" {
  // Each of the 512 shapes that fit in a square of 3 cells is tried as land, and as water.
  is_pond = each(true, false)
  is_wet = List.filled_by(field.area, cell => {
    (x, y) = (cell % field.width, cell / field.width)
    shape = (y / 10 * 128 + x / 10) % 512
    is_pond == (x % 10 < 3 and y % 10 < 3 and (shape >> (y % 10 * 3 + x % 10)) & 1 == 1)
  })

  white = color(0xffffff)
  var sheet = Canvas(plate.width, plate.height, white)
  draw(edit sheet, Seabed { depths: is_wet.map(wet => if wet { 1 } else { 0 }) })
  to_coast =
    field.distances(cell => field.neighbors(cell).any(next => is_wet[next] != is_wet[cell]))
  for cell, distance in to_coast {
    pixel = sheet.pixel(plate.plain_left + cell % field.width, plate.plain_top + cell / field.width)
    if distance == 0.0 { expect Int(pixel.blue) > Int(pixel.red) + 40 }
    if distance > 1.0 { expect pixel == white }
  }
}
