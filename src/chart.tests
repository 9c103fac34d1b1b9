import vectors
import ./canvas { Color }
import ./species { Kind }
import ./test_sheets { crown_of, crown_radius, white }

// The proofs are about berths, so the drawing has to stay inside them.
test "a hull is drawn inside its berth, whichever way it points, and at any zoom" {
  set_time_limit(120s)
  (kind, view) = (each(Kind.all), Lens { corner: point(0, 0), zoom: each(1.0, 1.6, 3.0, 8.0) })
  at = point(30.3, 29.6)
  (right, bottom) =
    (view.on_plate(at * 2.0).x.to_int_clamped(), view.on_plate(at * 2.0).y.to_int_clamped())
  var sheet = Canvas(right, bottom, white)
  for turn in 0..63 by view.zoom.to_int_clamped() {
    heading = outline.direction(F64(turn) / 10.0)
    draw_hull(edit sheet, Sighting { hull: Hull { kind, at: fleet.spot_near(at) }, heading }, view)
  }

  var farthest = 0.0
  for y in 0..sheet.height {
    for x in 0..sheet.width {
      gap = (view.ground_at(x, y) - at).length()
      if sheet.pixel(x, y) != white { farthest = max(farthest, gap) }
    }
  }

  expect F64(kind.reach) < farthest < F64(fleet.berth(kind))
}

test "every part of a deck is within the hull's reach" {
  plan = decks.plans[each(0..Kind.all.size)]
  parts = plan.holes + plan.nets + plan.houses + plan.fittings + plan.rigging + plan.spars
  expect parts.all(run => run.all(p => p.length() <= 1.0 and p.y.abs() < 0.36))
}

test "a close boat has its kind's rust, and sharp lines all along its deck" {
  (kind, view) = (each(Kind.all), Lens { corner: point(0, 0), zoom: 8.0 })
  var sheet = Canvas(plate.plain_left + 320, plate.plain_top + 320, white)
  hull = Hull { kind, at: fleet.spot_near(point(20, 20)) }
  draw_hull(edit sheet, Sighting { hull, heading: point(1, 0) }, view)
  (x, y, reach) = (plate.plain_left + 160, plate.plain_top + 160, kind.reach * 8)
  var edges = 0, painted = 0
  for dy in -reach..reach {
    for dx in -reach..reach {
      pixel = sheet.pixel(x + dx, y + dy)
      if (Int(pixel.red) - sheet.pixel(x + dx, y + dy + 1).red).abs() > 60 { edges += 1 }
      if pixel == color(species.rust(kind)) { painted += 1 }
    }
  }

  // The hull's two sides alone have 8 such edges for each pixel of its reach, at most.
  expect edges > 10 * reach and painted > 0
}

expect (deck + wheelhouse + boom).all(run => run.all(p => p.length() <= 1.0))

// A color's place in CIELAB, where a distance of 2 or 3 can just be seen. x is its lightness.
fn as_seen(paint: Color) -> vectors.Vec3<F64> {
  [r, g, b] = [paint.red, paint.green, paint.blue].map(level => {
    ((F64(level) / 255.0 + 0.055) / 1.055).pow(2.4)
  }) else panic("there are three channels")

  x = (0.4339 * r + 0.3762 * g + 0.1899 * b).cbrt()
  y = (0.2126 * r + 0.7152 * g + 0.0722 * b).cbrt()
  z = (0.0177 * r + 0.1095 * g + 0.8728 * b).cbrt()
  vectors.vec3(116.0 * y - 16.0, 500.0 * (x - y), 200.0 * (y - z))
}

test "the six rusts are easy to tell apart, in the key and in a trail, and darker with depth" {
  (opacity, least_gap) = each((1.0, 25.0), (0.6, 15.0))
  rusts = Kind.all.map(kind => as_seen(bare_bed.mix(color(species.rust(kind)), opacity)))
  for i, deeper in rusts {
    for shallower in rusts[..i] {
      expect (deeper - shallower).length() > least_gap
      expect deeper.x < shallower.x - 6.0 * opacity
    }
  }
}

test "a close shrub stands on its root, and has many more fine twigs" {
  shrub = Shrub { furrow: 0, cell: field.index(20, 20), rooted_at: 0, vigor: 1.0 }
  view = Lens { corner: point(0, 0), zoom: 8.0 }
  var sheet = Canvas(plate.plain_left + 320, plate.plain_top + 320, white), bare = copy sheet
  draw_shrubs(edit sheet, [shrub], 2000, view)
  draw_shrub(edit bare, view.on_plate(point(20.5, 20.5)), 4.8 * 8.0, 2, shrub.cell)

  var green = 0, bare_green = 0
  for y in 0..sheet.height {
    for x in 0..sheet.width {
      if sheet.pixel(x, y).green > sheet.pixel(x, y).red { green += 1 }
      if bare.pixel(x, y).green > bare.pixel(x, y).red { bare_green += 1 }
      if (view.ground_at(x, y) - crown_of(shrub)).length() > crown_radius {
        expect sheet.pixel(x, y) == white
      }
    }
  }

  expect green > 2 * bare_green
  expect sheet.pixel(plate.plain_left + 164, plate.plain_top + 163) == bark
}
