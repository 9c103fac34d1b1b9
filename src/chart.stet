// Draws what lies on the plain. It's given the marks and the boats, and never the seabed.
import math { pi }
import shading
import ./canvas { Canvas, Pen, color, round_pen }
import ./crust { Crust }
import ./field
import ./fleet { Hull }
import ./outline { Outline, Point, point }
import ./plate { ink }
import ./saxaul { Shrub }
import ./species
import ./trails { bare_bed }

pub data Sighting { hull: Hull, heading: Point }

const foliage = color(0x55693a)
const bark = color(0x3c3d28)
const cabin = color(0xf1e8d4)

// A boat seen from above, with its bow at (1, 0). All of it is within 1 of the middle.
const deck: Outline = outline.parse(
  "1,0 ~0.6,0.36 0,0.36 ~-0.7,0.36 -0.9,0.24 ~-1.02,0 -0.9,-0.24 ~-0.7,-0.36 0,-0.36 ~0.6,-0.36 1,0"
)

const wheelhouse: Outline = outline.parse("-0.6,-0.18 -0.1,-0.18 -0.1,0.18 -0.6,0.18 -0.6,-0.18")
const boom: Outline = outline.parse("0.1,0 0.7,0")

pub fn draw_trails(edit sheet: Canvas, marks: Crust) {
  // Ink goes only on a pixel whose own patch of salt has been marked.
  claim before Canvas.blend(_, x, y, _, _) {
    field.has(x - plate.plain_left, y - plate.plain_top)
      and marks.patches[(y - plate.plain_top) * field.width + x - plate.plain_left]
        != crust.Patch {}
  }

  for cell, patch in marks.patches {
    if patch.cropped == 0 and patch.rust == 0 { continue }
    (x, y) = (plate.plain_left + cell % field.width, plate.plain_top + cell / field.width)
    sheet.blend(x, y, bare_bed, trails.bareness(patch))
    sheet.blend(x, y, color(species.rust(patch.kind)), trails.stain(patch))
  }
}

pub fn draw_shrubs(edit sheet: Canvas, shrubs: [Shrub], step: Int) {
  for shrub in shrubs {
    root = plate.on_plate(field.center(shrub.cell))
    draw_shrub(edit sheet, root, 4.8 * shrub.size_at(step), 2, shrub.cell)
  }
}

// Draws a shrub in profile, as three boughs from one root. `seed` decides its shape.
pub fn draw_shrub(edit sheet: Canvas, root: Point, bough: F64, forks: Int, seed: Int) {
  for i, (lean, share) in [(-0.7, 0.75), (0.75, 0.7), (0.05, 1.0)] {
    draw_branch(edit sheet, root, lean - pi / 2.0, bough * share, forks, seed * 3 + i)
  }
}

// A crooked branch forks in three, `forks` times over, and ends in green shoots.
fn draw_branch(edit sheet: Canvas, from: Point, angle: F64, length: F64, forks: Int, seed: Int) {
  to = from + outline.direction(angle) * length * if forks == 0 { 1.3 } else { 0.8 }
  pen = if forks == 0 {
    round_pen(foliage, 1.0, 0.9)
  } else {
    round_pen(bark, 0.3 + length * 0.035 * F64(forks))
  }

  sheet.stroke(outline.line(from, to), Pen { ..pen, opacity: min(length, pen.opacity) })
  if forks == 0 { return }
  for twig in 0..3 {
    twig_seed = seed * 3 + twig + 1
    bend = F64(twig - 1) * 0.5 + (F64(shading.random(twig_seed)) - 0.5) * 0.6
    shrink = 0.6 + 0.35 * F64(shading.random(-twig_seed))
    draw_branch(edit sheet, to, angle + bend, length * shrink, forks - 1, twig_seed)
  }
}

pub fn draw_boats(edit sheet: Canvas, boats: [Sighting]) {
  claim draw_boat.calls.size == boats.size
  claim before draw_boat(_, boat) { identical(boat, boats[draw_boat.calls.size]) }

  for boat in boats { draw_boat(edit sheet, boat) }
}

fn draw_boat(edit sheet: Canvas, boat: Sighting) {
  kind = boat.hull.kind
  hull = placed(deck, boat)
  shadow = point(0.1, 0.12) * F64(kind.reach)
  sheet.fill(outline.moved(hull, p => p + shadow), ink, 0.25)
  draw_hull(edit sheet, boat)
}

fn draw_hull(edit sheet: Canvas, boat: Sighting) {
  kind = boat.hull.kind
  sheet.fill(placed(deck, boat), color(species.rust(kind)))
  sheet.stroke(placed(deck, boat), round_pen(ink, 0.9))
  if kind is :skiff { return }
  sheet.fill(placed(wheelhouse, boat), cabin)
  if kind is :launch { return }
  sheet.stroke(placed(wheelhouse, boat), round_pen(ink, 0.5))
  sheet.stroke(placed(boom, boat), round_pen(cabin, 0.7))
}

fn placed(shape: Outline, boat: Sighting) -> Outline {
  middle = plate.on_plate(boat.hull.at.point())
  outline.moved(shape, p => middle + p.rotate(boat.heading) * F64(boat.hull.kind.reach))
}
