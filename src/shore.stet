// The true shore. This is the only drawing that's made from the seabed itself.
import ./canvas { Canvas, color, round_pen }
import ./field
import ./lens { Lens }
import ./outline { Outline, Point }
import ./plate
import ./seabed { Seabed }

pub const blue = color(0x1f66b8)

// Draws a thin line where water met land.
pub fn draw(edit sheet: Canvas, seabed: Seabed, view: Lens) {
  water = seabed.depths.map(depth => if depth > 0 { 1.0 } else { 0.0 })
  wetness = field.blurred(field.blurred(water, 1), 1)
  if view.is_whole() {
    draw_whole(edit sheet, seabed, wetness)
  } else {
    // It takes more smoothing to hide the cells' steps in a straight quay.
    draw_close(edit sheet, seabed, field.blurred(wetness, 2), view)
  }
}

fn draw_whole(edit sheet: Canvas, seabed: Seabed, wetness: [F64]) {
  for cell, wet in wetness {
    (x, y) = plate.pixel_of(cell)
    smooth = 1.25 - (wet - 0.5).abs() * 3.4

    // The blur that smooths the line would lose a small island, or the tip of a spit.
    sheet.blend(x, y, blue, if is_on_coast(seabed, cell) { max(smooth, 0.5) } else { smooth })
  }
}

fn is_on_coast(seabed: Seabed, cell: Int) -> Bool {
  field.neighbors(cell).any(next => (seabed.depths[next] > 0) != (seabed.depths[cell] > 0))
}

// The line is traced through each square of four cells' middles, and is never drawn over two pixels
// wide.
fn draw_close(edit sheet: Canvas, seabed: Seabed, wetness: [F64], view: Lens) {
  // However much it's smoothed, each cell stays on its own side of the line.
  levels = List.filled_by(field.area, cell => {
    if seabed.depths[cell] > 0 {
      max(wetness[cell] - 0.5, 0.02)
    } else {
      min(wetness[cell] - 0.5, -0.02)
    }
  })

  var line = Outline()
  for y in 1..field.height {
    for x in 1..field.width {
      square = [
        field.index(x - 1, y - 1),
        field.index(x, y - 1),
        field.index(x, y),
        field.index(x - 1, y),
      ]
      var crossings = List<Point>()
      for i, from in square {
        to = square[(i + 1) % 4]
        if (levels[from] > 0.0) == (levels[to] > 0.0) { continue }
        share = levels[from] / (levels[from] - levels[to])
        crossings.push(view.on_plate(field.center(from).mix(field.center(to), share)))
      }

      for ends in crossings.chunks(2) { line.push(copy ends) }
    }
  }

  // It starts out with as much ink as the whole plate's line has.
  sheet.stroke(line, round_pen(blue, 1.4 + 0.6 * view.detail(1.0, 2.0)))
}
