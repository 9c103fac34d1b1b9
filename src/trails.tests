import ./fleet { Fleet, Hull }
import ./plate { opening }
import ./species { Kind }
import ./test_seas { middle }
import ./test_sheets { white, white_sheet }

const course = point(0.8, 0.6)

// An elder's straight trail, which runs for 20 cells each way from the middle of the plain.
fn one_trail(kind: Kind) -> Crust {
  var boats = Fleet(test_seas.round_sea(_ => 1000.0)), marks = Crust()
  expect boats.launch(Hull { kind, at: fleet.spot_near(middle - course * 20.0) })
  for i in -39..=40 {
    expect boats.step(0, fleet.spot_near(middle + course * F64(i) / 2.0))
    marks.graze(boats, 0, crust.Bite { crop: 15, rust: 95 })
  }

  marks
}

fn seen_through(marks: Crust, view: Lens) -> Canvas {
  var sheet = white_sheet()
  draw_close(edit sheet, marks, view)
  sheet
}

fn on_middle(zoom: F64) -> Lens { Lens { corner: middle - middle / zoom, zoom } }

test "ungrazed salt shows nothing" {
  var sheet = white_sheet()
  draw_whole(edit sheet, Crust())
  expect sheet.ppm() == white_sheet().ppm()
}

test "a close trail is in its kind's rust, and only where the boat has been" {
  set_time_limit(120s)
  (kind, zoom) = each((Kind.skiff, 8.0), (Kind.seiner, 2.7), (Kind.mother_ship, 5.0))
  view = on_middle(zoom)
  sheet = seen_through(one_trail(kind), view)
  rust = color(species.rust(kind))
  for y in 0..plate.height {
    for x in 0..plate.width {
      (offset, pixel) = (view.ground_at(x, y) - middle, sheet.pixel(x, y))
      gap = (offset - course * offset.dot(course).clamp(-20.0, 20.0)).length()
      if gap > F64(kind.reach) { expect pixel == white }
      if gap < 0.2 and offset.length() < 18.0 {
        expect white.mix(rust, 0.3).blue > pixel.blue >= rust.blue
      }
    }
  }
}

test "a close trail shows nothing of the grid of cells" {
  sheet = seen_through(one_trail(:seiner), on_middle(8.0))

  // How much the ink changes into each of a cell's 8 columns of pixels.
  var changes = [0; 8]
  for y in opening.top..opening.bottom {
    for x in opening.left..opening.right {
      changes[x % 8] += (Int(sheet.pixel(x, y).blue) - sheet.pixel(x - 1, y).blue).abs()
    }
  }

  expect changes.all(a => a > 0 and changes.all(b => a * 10 < b * 12))
}

test "from as far off as the whole plain, close trails are the whole view's own" {
  marks = one_trail(:launch)
  var whole = white_sheet()
  draw_whole(edit whole, marks)
  expect seen_through(marks, lens.whole).ppm() == whole.ppm()
}
