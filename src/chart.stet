// Draws what stands on the plain, which is the shrubs and the boats. It's never given the seabed.
import math { pi }
import shading
import ./canvas { Canvas, Pen, color, round_pen, ruled }
import ./decks
import ./field
import ./fleet { Hull }
import ./lens { Lens }
import ./outline { Outline, Point, point }
import ./plate { bare_bed, ink }
import ./saxaul { Shrub }
import ./species

pub data Sighting { hull: Hull, heading: Point }

const foliage = color(0x55693a)
const young_foliage = color(0xb4c48c)
const bark = color(0x3c3d28)
const cabin = color(0xf1e8d4)

// A boat seen from above, with its bow at (1, 0). All of it is within 1 of the middle.
const deck: Outline = outline.parse(
  "1,0 ~0.6,0.36 0,0.36 ~-0.7,0.36 -0.9,0.24 ~-1.02,0 -0.9,-0.24 ~-0.7,-0.36 0,-0.36 ~0.6,-0.36 1,0"
)

const rail: Outline = outline.moved(deck, p => p.times(point(0.95, 0.9)) - point(0.01, 0))
const inside_bulwarks: Outline = outline.moved(deck, p => p.times(point(0.9, 0.8)) - point(0.02, 0))
const wheelhouse: Outline = outline.parse("-0.6,-0.18 -0.1,-0.18 -0.1,0.18 -0.6,0.18 -0.6,-0.18")
const boom: Outline = outline.parse("0.1,0 0.7,0")

// For a shrub whose root is at the origin, and whose tallest bough is 1 long.
const hummock: Outline = outline.parse("-0.5,0.08 ~0,-0.26 0.5,0.08 ~0,0.22 -0.5,0.08")

pub fn draw_shrubs(edit sheet: Canvas, shrubs: [Shrub], step: Int, view: Lens) {
  closeness = view.detail(1.5, 5.0)
  for shrub in shrubs {
    root = view.on_plate(field.center(shrub.cell))
    bough = 4.8 * shrub.size_at(step) * view.zoom
    if closeness > 0.0 { draw_hummock(edit sheet, root, bough, closeness) }
    draw_shrub(edit sheet, root, bough, 2, shrub.cell, closeness)
  }
}

// The sand that has gathered around a root. It sets the shrub off from the furrow that it's in.
fn draw_hummock(edit sheet: Canvas, root: Point, bough: F64, opacity: F64) {
  sand = outline.moved(hummock, p => root + p * bough)
  sheet.fill(sand, cabin, opacity)
  sheet.shade(
    sand,
    ink,
    p => opacity * ruled(p.y - root.y, 2.5, 0.16 + 0.4 * (p.x - root.x) / bough),
  )
  sheet.stroke(sand, round_pen(ink, 0.7, opacity * min(bough / 8.0, 1.0)))
}

// Draws a shrub in profile, as three boughs from one root. `seed` decides its shape. As `closeness`
// goes from 0 to 1, each shoot opens into a spray.
pub fn draw_shrub(
  edit sheet: Canvas,
  root: Point,
  bough: F64,
  forks: Int,
  seed: Int,
  closeness: F64 = 0.0,
) {
  for i, (lean, share) in [(-0.7, 0.75), (0.75, 0.7), (0.05, 1.0)] {
    draw_branch(edit sheet, root, lean - pi / 2.0, bough * share, forks, seed * 3 + i, closeness)
  }
}

// A crooked branch forks in three, `forks` times over, and ends in green shoots.
fn draw_branch(
  edit sheet: Canvas,
  from: Point,
  angle: F64,
  length: F64,
  forks: Int,
  seed: Int,
  closeness: F64,
) {
  to = from + outline.direction(angle) * length * if forks == 0 { 1.3 } else { 0.8 }
  pen = if forks == 0 {
    round_pen(foliage, 1.0, 0.9)
  } else {
    round_pen(bark, 0.3 + length * 0.035 * F64(forks))
  }

  if forks == 0 and closeness > 0.0 {
    draw_spray(edit sheet, from, to, seed, closeness * min(length, 1.0))
  }

  sheet.stroke(outline.line(from, to), Pen { ..pen, opacity: min(length, pen.opacity) })
  if forks == 0 { return }
  for twig in 0..3 {
    twig_seed = seed * 3 + twig + 1
    bend = F64(twig - 1) * 0.5 + (F64(shading.random(twig_seed)) - 0.5) * 0.6
    shrink = 0.6 + 0.35 * F64(shading.random(-twig_seed))
    draw_branch(edit sheet, to, angle + bend, length * shrink, forks - 1, twig_seed, closeness)
  }
}

// Saxaul has no leaves, but thin green twigs that droop from each side of a shoot.
fn draw_spray(edit sheet: Canvas, from: Point, to: Point, seed: Int, opacity: F64) {
  twigs = List.filled_by(6, i => {
    chance = F64(shading.random(seed * 6 + i))
    joint = from.mix(to, 0.15 + 0.11 * F64(i))
    along = (to - from).rotate(outline.direction((0.35 + 0.4 * chance) * F64(i % 2 * 2 - 1))) * 0.22
    droop = point(0, 0.3) * along.length()
    List.filled_by(3, k => joint + along * F64(k) + droop * F64(k / 2))
  })

  sheet.stroke(twigs, round_pen(young_foliage, 2.4, 0.5 * opacity))
  sheet.stroke(twigs, round_pen(foliage, 0.7, opacity))
}

pub fn draw_boats(edit sheet: Canvas, boats: [Sighting], view: Lens) {
  claim draw_boat.calls.size == boats.size
  claim before draw_boat(_, boat, _) { identical(boat, boats[draw_boat.calls.size]) }

  for boat in boats { draw_boat(edit sheet, boat, view) }
}

fn draw_boat(edit sheet: Canvas, boat: Sighting, view: Lens) {
  kind = boat.hull.kind
  hull = placed(deck, boat, view)
  shadow = point(0.1, 0.12) * F64(kind.reach) * view.zoom
  lines = view.detail(3.0, 5.0)
  sheet.shade(outline.moved(hull, p => p + shadow), ink, p => {
    0.25 + lines * (0.8 * hatching(aboard(p, boat, view).x * 1.4, view, 0.35) - 0.2)
  })

  draw_hull(edit sheet, boat, view)
}

// As the view closes in, the plain token gives way to the kind's own deck.
fn draw_hull(edit sheet: Canvas, boat: Sighting, view: Lens) {
  kind = boat.hull.kind
  closeness = view.detail(1.3, 2.0)
  sheet.fill(placed(deck, boat, view), color(species.rust(kind)))
  sheet.stroke(placed(deck, boat, view), round_pen(ink, 0.9 + 0.1 * (view.zoom - 1.0)))
  if closeness < 1.0 { draw_token(edit sheet, boat, view, 1.0 - closeness) }
  if closeness > 0.0 { draw_deck(edit sheet, boat, view, closeness) }
}

fn draw_token(edit sheet: Canvas, boat: Sighting, view: Lens, opacity: F64) {
  kind = boat.hull.kind
  if kind is :skiff { return }
  sheet.fill(placed(wheelhouse, boat, view), cabin, opacity)
  if kind is :launch { return }
  sheet.stroke(placed(wheelhouse, boat, view), round_pen(ink, 0.5, opacity))
  sheet.stroke(placed(boom, boat, view), round_pen(cabin, 0.7, opacity))
}

fn draw_deck(edit sheet: Canvas, boat: Sighting, view: Lens, opacity: F64) {
  (plan, rust) = (decks.plans[Int(boat.hull.kind)], color(species.rust(boat.hull.kind)))
  line = round_pen(ink, 0.35 + 0.085 * view.zoom, opacity)

  // The opacity of lines that are too close to tell apart farther off.
  fine = view.detail(2.5, 5.0)

  bleach = 0.15 * F64(decks.coats_of_bleach(boat.hull.kind))
  planks = placed(inside_bulwarks, boat, view)
  sheet.stroke(placed(rail, boat, view), round_pen(cabin, 0.7, 0.55 * fine))
  sheet.shade(planks, cabin, p => opacity * (bleach + 0.3 * weathering(aboard(p, boat, view))))
  sheet.shade(planks, ink, p => 0.6 * fine * hatching(aboard(p, boat, view).y, view, 0.14))
  sheet.stroke(planks, line)

  holes = placed(plan.holes, boat, view)
  sheet.shade(holes, ink, p => opacity - 0.7 * fine * hatching(aboard(p, boat, view).x, view, 0.25))
  sheet.stroke(holes, line)

  nets = placed(plan.nets, boat, view)
  sheet.fill(nets, bare_bed, opacity)
  for slant in [point(0.9, 0.9), point(0.9, -0.9)] {
    sheet.shade(nets, ink, p => fine * hatching(aboard(p, boat, view).dot(slant), view, 0.2))
  }

  sheet.stroke(nets, line)
  for house in placed(plan.houses, boat, view) {
    sheet.fill(outline.moved([house], p => p + point(0.3, 0.36) * view.zoom), ink, 0.45 * opacity)
    sheet.fill([house], cabin, opacity)
    sheet.shade([house], rust, p => {
      at = aboard(p, boat, view)
      0.8 * fine * hatching(at.x * 1.5, view, 0.05 + 0.6 * weathering(at))
    })

    sheet.stroke([house], line)
  }

  sheet.fill(placed(plan.fittings, boat, view), ink, opacity)
  sheet.stroke(placed(plan.rigging, boat, view), round_pen(ink, 0.7, fine))
  sheet.stroke(placed(plan.spars, boat, view), round_pen(ink, 0.42 * view.zoom, opacity))
  sheet.stroke(placed(plan.spars, boat, view), round_pen(cabin, 0.17 * view.zoom, fine))
}

// How many cells forward and to starboard a point of the plate is. A boat's textures go by this, so
// that they turn with it.
fn aboard(p: Point, boat: Sighting, view: Lens) -> Point {
  (p - view.on_plate(boat.hull.at.point())).rotate(boat.heading.times(point(1, -1))) / view.zoom
}

fn weathering(at: Point) -> F64 { field.noise(at.times(point(0.4, 1.0)), 1.0, 2) }

// Fine ruled lines, where `across` is in cells.
fn hatching(across: F64, view: Lens, darkness: F64) -> F64 {
  ruled(across * view.zoom, 0.62 * view.zoom, darkness)
}

fn placed(shape: Outline, boat: Sighting, view: Lens) -> Outline {
  middle = view.on_plate(boat.hull.at.point())
  outline.moved(
    shape,
    p => middle + p.rotate(boat.heading) * (F64(boat.hull.kind.reach) * view.zoom),
  )
}
