import vectors
import ./canvas { Color }
import ./species { Kind }

const white = color(0xffffff)

// The proofs are about berths, so the drawing has to stay inside them.
test "a hull is drawn inside its berth, whichever way it points" {
  kind = each(Kind.all)
  var sheet = Canvas(plate.plain_left + 60, plate.plain_top + 60, white)
  at = point(30.3, 29.6)
  for turn in 0..63 {
    heading = outline.direction(F64(turn) / 10.0)
    draw_hull(edit sheet, Sighting { hull: Hull { kind, at: fleet.spot_near(at) }, heading })
  }

  var farthest = 0.0
  for y in 0..sheet.height {
    for x in 0..sheet.width {
      gap = (point(F64(x) + 0.5, F64(y) + 0.5) - plate.on_plate(at)).length()
      if sheet.pixel(x, y) != white { farthest = max(farthest, gap) }
    }
  }

  expect F64(kind.reach) < farthest < F64(fleet.berth(kind))
}

expect (deck + wheelhouse + boom).all(run => run.all(p => p.length() <= 1.0))

test "ungrazed salt shows nothing" {
  var sheet = Canvas(plate.width, plate.height, white)
  draw_trails(edit sheet, Crust())
  expect sheet.ppm() == Canvas(plate.width, plate.height, white).ppm()
}

// A color's place in CIELAB, where a distance of 2 or 3 can just be seen. x is its lightness.
fn as_seen(paint: Color) -> vectors.Vec3<F64> {
  [r, g, b] = [paint.red, paint.green, paint.blue].map(level => {
    ((F64(level) / 255.0 + 0.055) / 1.055).pow(2.4)
  }) else panic("there are three channels")

  x = (0.4339 * r + 0.3762 * g + 0.1899 * b).cbrt()
  y = (0.2126 * r + 0.7152 * g + 0.0722 * b).cbrt()
  z = (0.0177 * r + 0.1095 * g + 0.8728 * b).cbrt()
  vectors.vec3(116.0 * y - 16.0, 500.0 * (x - y), 200.0 * (y - z))
}

test "the six rusts are easy to tell apart, in the key and in a trail, and darker with depth" {
  (opacity, least_gap) = each((1.0, 25.0), (0.6, 15.0))
  rusts = Kind.all.map(kind => as_seen(bare_bed.mix(color(species.rust(kind)), opacity)))
  for i, deeper in rusts {
    for shallower in rusts[..i] {
      expect (deeper - shallower).length() > least_gap
      expect deeper.x < shallower.x - 6.0 * opacity
    }
  }
}
