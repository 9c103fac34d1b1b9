// These tests read the pixels of whole plates, and compare them with what happened in the story.
import math { tau }
import /test/inspection { is_furrow }
import ./canvas { Color, color }
import ./chart { Sighting }
import ./crust { Bite, Crust }
import ./field
import ./fleet { Fleet, Hull }
import ./outline { Point, point }
import ./species { Kind }
import ./test_seas { round_sea }
import ./test_sheets { crown_of, crown_radius, white, white_sheet }

const seed = 1960
const count = 300

// A shrub counts as in clear view if no boat or border is this near to its root.
const shrub_clearance = 13.0

fn Canvas.on_plain(self, cell: Int) -> Color {
  @pixel(plate.plain_left + cell % field.width, plate.plain_top + cell / field.width)
}

fn cells_near(at: Point, radius: F64) -> List<Int> {
  (column, row, span) = (at.x.to_int_clamped(), at.y.to_int_clamped(), radius.to_int_clamped() + 1)
  var cells = List<Int>()
  for y in row - span..=row + span {
    for x in column - span..=column + span {
      if field.has(x, y) and (field.center(field.index(x, y)) - at).length() <= radius {
        cells.push(field.index(x, y))
      }
    }
  }

  cells
}

fn cover(edit is_covered: [Bool], at: Point, radius: F64) {
  for cell in cells_near(at, radius) { is_covered[cell] = true }
}

// A boat's shadow falls a little outside its hull.
fn with_shadow(hull: Hull) -> F64 { F64(hull.kind.reach) * 1.16 + 1.0 }

// Whether a boat or a shrub may have put ink on each cell.
fn under_boats_and_shrubs(tale: Story) -> List<Bool> {
  var is_covered = List.filled(field.area, false)
  for hull in tale.plain.boats.hulls { cover(edit is_covered, hull.at.point(), with_shadow(hull)) }
  for shrub in tale.grove.shrubs { cover(edit is_covered, crown_of(shrub), crown_radius) }
  is_covered
}

// A furrow is reddish, and over a third of the way to its kind's rust. A mother ship's rust is
// almost black, so her furrows owe much of their red to the bare bed, which barely shows until a
// tenth of the crust is gone.
fn is_rusty(pixel: Color, patch: crust.Patch) -> Bool {
  redness = if patch.kind is :mother_ship and patch.cropped < 105 { 12 } else { 20 }
  Int(pixel.red) > Int(pixel.blue) + redness
    and pixel.red > pixel.green
    and pixel.blue < white.mix(color(species.rust(patch.kind)), 0.35).blue
}

fn is_nearly(a: Color, b: Color) -> Bool {
  [(a.red, b.red), (a.green, b.green), (a.blue, b.blue)].all(((x, y)) => (Int(x) - y).abs() <= 4)
}

fn is_green(pixel: Color) -> Bool { pixel.green > pixel.red and pixel.green > pixel.blue }
fn is_blue(pixel: Color) -> Bool { Int(pixel.blue) > Int(pixel.red) + 40 }

// The cells of water that have land beside them.
fn coast(depths: [Int]) -> List<Int> {
  List
    .filled_by(field.area, cell => cell)
    .filter(cell => depths[cell] > 0 and field.neighbors(cell).any(next => depths[next] == 0))
}

// Every furrow that's in view is rust, and salt that no boat has marked is as white as ever.
fn check_trails(sheet: Canvas, blank: Canvas, tale: Story, is_last: Bool) {
  var is_hidden = under_boats_and_shrubs(tale)
  if is_last {
    for cell in coast(tale.plain.boats.seabed.depths) {
      cover(edit is_hidden, field.center(cell), 3.0)
    }
  }

  expect is_hidden.count(hidden => hidden) < field.area / 6
  for cell, patch in tale.plain.crust.patches {
    if is_hidden[cell] { continue }
    if patch.cropped == 0 and patch.rust == 0 {
      expect sheet.on_plain(cell) == blank.on_plain(cell)
    }

    if is_furrow(patch) { expect is_rusty(sheet.on_plain(cell), patch) }
  }
}

// Each hull is in its kind's color, on top of all else, and lies along its heading.
fn check_boats(sheet: Canvas, tale: Story) {
  for boat in tale.sightings() {
    (at, kind) = (boat.hull.at.point(), boat.hull.kind)
    paint = color(species.rust(kind))
    painted = cells_near(at, F64(kind.reach)).filter(cell => sheet.on_plain(cell) == paint)

    // A skiff that lies exactly between two rows of pixels has a trace of its outline on both.
    is_tinted =
      kind is :skiff and cells_near(at, 1.0).any(cell => is_nearly(sheet.on_plain(cell), paint))
    expect is_tinted or not painted.is_empty()
    expect painted.all(cell => {
      (field.center(cell) - at).cross(boat.heading).abs() < 0.36 * F64(kind.reach)
    })
  }
}

// Returns how many of the grown shrubs were in view.
fn check_shrubs(sheet: Canvas, tale: Story) -> Int {
  var seen = 0
  for shrub in tale.grove.shrubs {
    root = field.center(shrub.cell)
    is_hidden = tale.plain.boats.hulls.any(hull => {
      (hull.at.point() - root).length() < with_shadow(hull) + shrub_clearance
    })

    if is_hidden or tale.step - shrub.rooted_at < 500 { continue }
    expect cells_near(crown_of(shrub), 4.0).any(cell => is_green(sheet.on_plain(cell)))
    seen += 1
  }

  seen
}

// Around the plain are the margin and the captions, and nothing else.
fn check_surround(sheet: Canvas, blank: Canvas, step: Int) {
  var expected = copy blank
  margin.draw(edit expected)
  captions.draw_standing(edit expected, seed)
  captions.draw_chapter(edit expected, step)
  for y in 0..plate.height {
    for x in 0..plate.width {
      if field.has(x - plate.plain_left, y - plate.plain_top) { continue }
      expect sheet.pixel(x, y) == expected.pixel(x, y)
    }
  }
}

test "a plate shows the story's trails, boats and shrubs where they are, and nothing else" {
  set_time_limit(120s)
  (blank, standing) = (plate.blank(), background(seed))
  var tale = Story(seed)
  for number in [1, 40, count - 1, count] {
    var sheet = copy standing
    draw(edit sheet, edit tale, story.step_of_frame(number, count), lens.whole)
    expect tale.step == story.step_of_frame(number, count)
    check_trails(sheet, blank, tale, number == count)
    check_boats(sheet, tale)
    expect (check_shrubs(sheet, tale) > 50) == (number > 40)
    check_surround(sheet, blank, tale.step)

    // Only a boat or a shrub may hide a little of the true shore.
    shore_cells = coast(tale.plain.boats.seabed.depths)
    blue = shore_cells.count(cell => is_blue(sheet.on_plain(cell)))
    expect if number == count { blue * 100 >= shore_cells.size * 99 } else { blue == 0 }
  }
}

// These marks are made by hand, so that the faintest furrows are tried wherever the herds may go.
test "a furrow of any kind is rusty, however little or much its crust is cropped" {
  set_time_limit(120s)
  blank = plate.blank()
  for kind in Kind.all {
    var boats = Fleet(round_sea(_ => 1000.0)), marks = Crust(), sheet = copy blank
    for i in 0..250 {
      cell = field.index(40 + i % 25 * 48, 40 + i / 25 * 48)
      expect boats.launch(Hull { kind, at: fleet.spot_near(field.center(cell)) })
      marks.graze(boats, i, Bite { crop: u8(i), rust: 100 })
      if i % 10 == 9 {
        for _ in 0..4 { marks.graze(boats, i, Bite { crop: u8(i), rust: 200 }) }
      }
    }

    trails.draw_whole(edit sheet, marks)
    expect marks.furrows.size >= 250
    expect every cell in marks.furrows { is_rusty(sheet.on_plain(cell), marks.patches[cell]) }
  }
}

fn Canvas.on_ground(self, at: Point, view: Lens) -> Color {
  p = view.on_plate(at)
  @pixel(p.x.to_int_clamped(), p.y.to_int_clamped())
}

fn is_in_view(at: Point, view: Lens, margin: F64) -> Bool {
  offset = at - view.corner
  margin <= offset.x < F64(field.width) / view.zoom - margin
    and margin <= offset.y < F64(field.height) / view.zoom - margin
}

// A view whose top left corner cuts through something.
fn cutting(at: Point, zoom: F64) -> Lens { Lens { corner: at - point(1, 3), zoom } }

// Away from every mark, boat, shrub and shore, a close view has just the bare salt.
fn check_close_salt(sheet: Canvas, tale: Story, view: Lens) {
  var is_inked = under_boats_and_shrubs(tale)
  for cell, patch in tale.plain.crust.patches {
    if patch != crust.Patch {} { is_inked[cell] = true }
  }

  if tale.step == story.last_step {
    for cell in coast(tale.plain.boats.seabed.depths) { is_inked[cell] = true }
  }

  to_ink = field.distances(cell => is_inked[cell])
  var bare = copy sheet, seen = 0
  salt.draw_close(edit bare, view)
  for y in plate.opening.top..plate.opening.bottom {
    for x in plate.opening.left..plate.opening.right {
      if tale.step < story.last_step { expect not is_blue(sheet.pixel(x, y)) }
      if to_ink[field.cell_at(view.ground_at(x, y))] < 3.0 { continue }
      expect sheet.pixel(x, y) == bare.pixel(x, y)
      seen += 1
    }
  }

  expect seen > field.area / 10
}

// A hull's outline comes to a point at its full reach, and slopes back from there by 9 in 10. Each
// pixel by the bow is as dark as a line one pixel wide would leave it, however the boat lies across
// the pixels. A tenth of a pixel is let off, since the sides soon curve inward.
fn check_bow(sheet: Canvas, boat: Sighting, view: Lens) {
  tip = view.on_plate(boat.hull.at.point() + boat.heading * F64(boat.hull.kind.reach))
  side = point(-10, 9).normalize_or_zero()
  (column, row) = (tip.x.to_int_clamped(), tip.y.to_int_clamped())
  var darkest = 255
  for y in row - 2..=row + 2 {
    for x in column - 2..=column + 2 {
      offset = point(F64(x) + 0.5, F64(y) + 0.5) - tip
      aboard = point(offset.dot(boat.heading), offset.cross(boat.heading).abs())
      gap = (aboard - side * max(aboard.dot(side), 0.0)).length()
      if offset.length() > 2.0 or gap >= 0.9 { continue }
      expect sheet.pixel(x, y).red <= white.mix(plate.ink, 0.9 - gap).red
      darkest = min(darkest, sheet.pixel(x, y).red)
    }
  }

  expect darkest < 120
}

test "a close boat's bow is inked where it stands, whichever way it points" {
  set_time_limit(120s)
  (kind, view) = (each(Kind.all), Lens { corner: point(0, 0), zoom: each(3.0, 8.0) })
  var sheet = white_sheet()
  for turn in 0..64 {
    at = point(20, 20) + point(F64(turn % 7), F64(turn % 5)) * 0.047
    boat = Sighting {
      hull: Hull { kind, at: fleet.spot_near(at) },
      heading: outline.direction(tau * F64(turn) / 64.0),
    }

    sheet.fill(outline.rectangle(view.on_plate(point(0, 0)), view.on_plate(at * 2.0)), white)
    chart.draw_boats(edit sheet, [boat], view)
    check_bow(sheet, boat, view)
  }
}

// Each boat, grown shrub and stretch of shore is where the view puts it.
fn check_close_things(sheet: Canvas, tale: Story, view: Lens) {
  boats = tale.sightings().filter(boat => is_in_view(boat.hull.at.point(), view, 15.0))
  for boat in boats { check_bow(sheet, boat, view) }

  shrubs = tale.grove.shrubs.filter(shrub => {
    root = field.center(shrub.cell)
    is_in_view(root, view, shrub_clearance)
      and tale.step - shrub.rooted_at >= 500
      and tale.plain.boats.hulls.all(hull => (hull.at.point() - root).length() > 30.0)
  })

  for shrub in shrubs {
    crown = cells_near(crown_of(shrub), 4.0)
    expect crown.any(cell => is_green(sheet.on_ground(field.center(cell), view)))
  }

  expect boats.size + shrubs.size > 0
  if tale.step < story.last_step { return }
  shore_cells =
    coast(tale.plain.boats.seabed.depths).filter(cell => is_in_view(field.center(cell), view, 2.0))
  blue = shore_cells.count(cell => {
    any dx in -8..=8, dy in -8..=8 {
      is_blue(sheet.on_ground(field.center(cell) + point(F64(dx), F64(dy)) / 8.0, view))
    }
  })

  expect blue > 0 and blue * 100 >= shore_cells.size * 99
}

// The mean difference in level between two plates, inside the border.
fn difference(a: Canvas, b: Canvas) -> F64 {
  var total = 0
  for cell in 0..field.area {
    total += (Int(a.on_plain(cell).green) - b.on_plain(cell).green).abs()
  }

  F64(total) / F64(field.area)
}

test "a close view shows the same story, and nothing spills over the border" {
  set_time_limit(240s)
  (blank, standing) = (plate.blank(), background(seed))
  var tale = Story(seed)
  tale.advance_to(story.last_step - 1)
  by_boat = cutting(tale.plain.boats.hulls[0].at.point(), 8.0)
  by_shore = cutting(field.center(coast(tale.plain.boats.seabed.depths)[0]), 3.0)
  for (step, view) in [
    (story.last_step - 1, by_boat),
    (story.last_step - 1, by_shore),
    (story.last_step, by_shore),
  ] {
    var sheet = copy standing
    draw(edit sheet, edit tale, step, view)
    check_surround(sheet, blank, step)
    check_close_salt(sheet, tale, view)
    check_close_things(sheet, tale, view)
  }

  // A view that's all but whole is all but the whole plate, so a glide ends without a jump.
  var nearly = copy standing, whole = copy standing
  draw(edit nearly, edit tale, story.last_step, Lens { corner: point(0, 0), zoom: 1.00001 })
  draw(edit whole, edit tale, story.last_step, lens.whole)
  expect difference(nearly, whole) < 0.5
}

// The longest credit of one character.
fn widest_credit(letter: Char) -> Credit {
  var credit = captions.read_credit(""), text = ""
  loop {
    text.push_char(letter)
    credit = captions.read_credit(text) catch :too_wide { return credit }
  }
}

test "a credit and its note keep clear of the border and of all other lettering" {
  set_time_limit(120s)
  var others = white_sheet(), credits = copy others
  margin.draw(edit others)
  for step in 0..=story.last_step by 75 { captions.draw_chapter(edit others, step) }

  // The titles are drawn with any credit, so they're told apart as what every plate has.
  var titles = copy credits
  captions.draw_standing(edit titles, seed)
  titles.fill(outline.rectangle(point(0, 1030), point(1920, 1080)), white)
  for letter in "W(jQ'.".chars {
    captions.draw_standing(edit credits, seed, widest_credit(letter))
  }

  border = outline.rectangle(point(309, 111), point(1611, 973))
  others.fill(border, plate.ink)
  for y in 0..plate.height {
    for x in 0..plate.width {
      if credits.pixel(x, y) == white or titles.pixel(x, y) != white { continue }
      expect every dx in -5..=5, dy in -5..=5 {
        others.pixel(x + dx, y + dy) == white and titles.pixel(x + dx, y + dy) == white
      }
    }
  }
}
