import ./test_sheets { white, white_sheet }

expect meters(20) == "0.2 m" and meters(900) == "9.0 m"

test "every kind has a portrait and a label, and none strays onto the plain or its border" {
  var sheet = white_sheet()
  draw(edit sheet)
  for kind in Kind.all {
    (x, y) = (footing(kind).x.to_int_clamped(), footing(kind).y.to_int_clamped())
    expect sheet.pixel(x, y - 10) != white
    expect any dx in -40..40 { sheet.pixel(x + dx, y + 34) != white }
  }

  for y in 0..plate.height {
    expect every x in -12..field.width + 12 { sheet.pixel(plate.plain_left + x, y) == white }
  }
}
