import ./species { Kind }

const white = color(0xffffff)

// The proofs are about berths, so the drawing has to stay inside them.
test "a hull is drawn inside its berth, whichever way it points" {
  kind = each(Kind.all)
  var sheet = Canvas(plate.plain_left + 60, plate.plain_top + 60, white)
  at = point(30.3, 29.6)
  for turn in 0..63 {
    heading = outline.direction(F64(turn) / 10.0)
    draw_hull(edit sheet, Sighting { hull: Hull { kind, at: fleet.spot_near(at) }, heading })
  }

  var farthest = 0.0
  for y in 0..sheet.height {
    for x in 0..sheet.width {
      gap = (point(F64(x) + 0.5, F64(y) + 0.5) - plate.on_plate(at)).length()
      if sheet.pixel(x, y) != white { farthest = max(farthest, gap) }
    }
  }

  expect F64(kind.reach) < farthest < F64(fleet.berth(kind))
}

expect (deck + wheelhouse + boom).all(run => run.all(p => p.length() <= 1.0))

test "ungrazed salt shows nothing" {
  var sheet = Canvas(plate.width, plate.height, white)
  draw_trails(edit sheet, Crust())
  expect sheet.ppm() == Canvas(plate.width, plate.height, white).ppm()
}
