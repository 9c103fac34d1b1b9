import ./canvas { color }

const black = color(0)

fn seen_through(view: Lens) -> Canvas {
  var sheet = Canvas(plate.width, plate.height, black)
  draw_close(edit sheet, view)
  sheet
}

test "close salt is white with fine lines, and fills just the border" {
  sheet = seen_through(Lens { corner: point(1120, 735), zoom: 8.0 })
  var lined = 0
  for y in 0..plate.height {
    for x in 0..plate.width {
      pixel = sheet.pixel(x, y)
      expect (pixel != black) == field.has(x - plate.plain_left, y - plate.plain_top)
      if pixel == black or pixel.red > 240 { continue }
      lined += 1

      // A cell is 8 pixels wide, and no mark comes near to filling one.
      expect pixel.red > 150
      expect any dx in -4..=4, dy in -4..=4 { sheet.pixel(x + dx, y + dy).red > 240 }
    }
  }

  expect field.area / 200 < lined < field.area / 15
}

test "the salt moves with the ground" {
  here = seen_through(Lens { corner: point(300, 200), zoom: 4.0 })
  there = seen_through(Lens { corner: point(300.25, 202.5), zoom: 4.0 })
  expect every x in 400..800, y in 400..800 { there.pixel(x, y) == here.pixel(x + 1, y + 10) }
}
