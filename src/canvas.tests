import ./test_sheets { white }

const black = color(0x000000)

// Shows a picture as rows of "#" for ink, "+" for part of it, and "." for none.
fn sketch(draw: fn(edit Canvas)) -> Text {
  var picture = Canvas(5, 3, white)
  draw(edit picture)
  List.filled_by(3, y => List.filled_by(5, x => shade_of(picture.pixel(x, y))).join("")).join(" ")
}

fn shade_of(pixel: Color) -> Text {
  if pixel == black { "#" } else if pixel == white { "." } else { "+" }
}

expect Canvas(2, 1, color(0x414243)).ppm() == "P6\n2 1\n255\nABCABC".bytes

expect sketch((edit c) => c.fill(outline.rectangle(point(1, 1), point(3.5, 2)), black))
  == "..... .##+. ....."

expect sketch((edit c) => c.fill(outline.parse("-9,-9 9,-9 9,9 -9,9; 2,1 3,1 3,2 2,2"), black))
  == "##### ##.## #####"

expect sketch((edit c) => c.stroke(outline.parse("-9,1.5 2.5,1.5"), round_pen(black, 1.0)))
  == "..... ###.. ....."

test "a mask cuts off strokes and fills" {
  is_stroke = each(true, false)
  expect sketch((edit c) => {
    c.mask(Window { left: 1, top: 1, right: 4, bottom: 2 })
    shape = outline.rectangle(point(-1, -1), point(3, 9))
    if is_stroke { c.stroke(shape, round_pen(black, 9.0)) } else { c.fill(shape, black) }
  }) == if is_stroke { "..... .###. ....." } else { "..... .##.. ....." }
}

test "a joint is no darker than the rest of its line" {
  var picture = Canvas(5, 3, white)
  picture.stroke(outline.parse("0,1.5 2.5,1.5 5,1.5"), round_pen(black, 1.0, 0.5))
  expect picture.pixel(2, 1) == picture.pixel(1, 1)
}

test "any shape can be drawn, on the canvas or off it" (runs: List<List<(i8, i8)>>) {
  shape = runs.map(run => run.map(((x, y)) => point(F64(x) / 4.0, F64(y) / 4.0)))
  var picture = Canvas(5, 3, white)
  picture.fill(shape, black)
  picture.stroke(shape, round_pen(black, 2.0))
  expect picture.ppm().size == 11 + 45
}
