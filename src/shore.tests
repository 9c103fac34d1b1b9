import ./test_sheets { white, white_sheet }

test "the line runs between water and land, and nowhere else" {
  strait = Seabed { depths: List.filled_by(field.area, cell => max(cell % field.width - 99, 0)) }
  var sheet = white_sheet()
  draw(edit sheet, strait, lens.whole)
  for x in 0..field.width {
    expect (sheet.pixel(plate.plain_left + x, 500) != white) == (x is 99..=100)
  }
}

test "the smallest island is marked in blue" {
  islet = field.index(600, 400)
  sea = Seabed { depths: List.filled_by(field.area, cell => if cell == islet { 0 } else { 50 }) }
  var sheet = white_sheet()
  draw(edit sheet, sea, lens.whole)
  pixel = sheet.pixel(plate.plain_left + 600, plate.plain_top + 400)
  expect Int(pixel.blue) > Int(pixel.red) + 40
}

test "a coast of any shape is blue all along, and the line stays thin" {
  // Each of the 512 shapes that fit in a square of 3 cells is tried as land, and as water.
  is_pond = each(true, false)
  is_wet = List.filled_by(field.area, cell => {
    (x, y) = (cell % field.width, cell / field.width)
    shape = (y / 10 * 128 + x / 10) % 512
    is_pond == (x % 10 < 3 and y % 10 < 3 and (shape >> (y % 10 * 3 + x % 10)) & 1 == 1)
  })

  var sheet = white_sheet()
  draw(edit sheet, Seabed { depths: is_wet.map(wet => if wet { 1 } else { 0 }) }, lens.whole)
  to_coast =
    field.distances(cell => field.neighbors(cell).any(next => is_wet[next] != is_wet[cell]))
  for cell, distance in to_coast {
    pixel = sheet.pixel(plate.plain_left + cell % field.width, plate.plain_top + cell / field.width)
    if distance == 0.0 { expect Int(pixel.blue) > Int(pixel.red) + 40 }
    if distance > 1.0 { expect pixel == white }
  }
}

test "a close view's line is as thin, and goes around the smallest island too" {
  view = Lens { corner: outline.point(40, 350), zoom: each(2.0, 8.0) }
  islet = field.index(150, 400)
  depths = List.filled_by(field.area, cell => if cell == islet {
    0
  } else {
    max(cell % field.width - 99, 0)
  })

  var sheet = white_sheet()
  sheet.mask(plate.opening)
  draw(edit sheet, Seabed { depths }, view)

  coast = view.on_plate(outline.point(100, 0)).x.to_int_clamped()
  var on_islet = 0
  for y in 0..plate.height {
    for x in 0..plate.width {
      pixel = sheet.pixel(x, y)
      if (view.ground_at(x, y) - field.center(islet)).length() < 1.0 {
        if Int(pixel.blue) > Int(pixel.red) + 40 { on_islet += 1 }
      } else {
        is_line = coast - 1 <= x <= coast and plate.opening.top <= y < plate.opening.bottom
        expect pixel == if is_line { blue } else { white }
      }
    }
  }

  expect on_islet >= 4
}
