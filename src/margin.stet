// The field guide's margin: each kind engraved in profile and labeled, which is also the chart's
// key.
import ./canvas { Canvas, color, round_pen, ruled }
import ./chart
import ./field
import ./lettering { Style, write }
import ./outline { Outline, Point, point }
import ./plate { faded_ink, ink }
import ./profiles
import ./species { Kind }

data Label { name: Str, latin: Str, habit: Str }

const whitewash = color(0xf8f3e6)
const heading = Style { color: ink, size: 14.0, tracking: 2.0 }
const note = Style { color: faded_ink, size: 12.0, tracking: 0.3 }
const latin = Style { ..note, size: 13.0, is_italic: true }
const entry_height = 280.0
const entries_per_side = 3

table label(kind: Kind) -> Label {
  :skiff         => Label { name: "REED SKIFF", latin: "Scapha arundinum", habit: "Never out of sight of the shore." }
  :launch        => Label { name: "DELTA LAUNCH", latin: "Lembus vadorum", habit: "Rounds every island it finds." }
  :seiner        => Label { name: "BREAM SEINER", latin: "Sagena abramidis", habit: "Still carries its net." }
  :side_trawler  => Label { name: "COMMON TRAWLER", latin: "Tragula vulgaris", habit: "Once the most numerous." }
  :stern_trawler => Label { name: "STURGEON TRAWLER", latin: "Tragula acipenseris", habit: "Keeps to the edge of the deeps." }
  :mother_ship   => Label { name: "MOTHER SHIP", latin: "Navis mater", habit: "Circles where the water was last." }
}

// The middle of the ground that a kind's portrait stands on. The small kinds are on the left.
fn footing(kind: Kind) -> Point {
  x = F64(plate.plain_left - 10) / 2.0
  y = F64(plate.plain_top) + 152.0 + entry_height * F64(Int(kind) % entries_per_side)
  point(if Int(kind) < entries_per_side { x } else { F64(plate.width) - x }, y)
}

fn meters(centimeters: Int) -> Text { "{(F64(centimeters) / 100.0).to_fixed(1)} m" }

pub fn draw(edit sheet: Canvas) {
  for kind in Kind.all {
    draw_ground(edit sheet, footing(kind))
    draw_portrait(edit sheet, kind)
    draw_label(edit sheet, kind)
  }

  draw_footnotes(edit sheet)
}

fn draw_footnotes(edit sheet: Canvas) {
  chart.draw_shrub(edit sheet, point(94, 1050), 20.0, 3, 11)
  sheet.stroke(outline.parse("64,1050.5 124,1050.5; 78,1053.5 112,1053.5"), round_pen(ink, 0.8))
  write(edit sheet, "SAXAUL", point(200, 1024), heading)
  write(edit sheet, "Haloxylon", point(200, 1046), latin)

  x = footing(:mother_ship).x
  write(edit sheet, "Dotted lines mark the water.", point(x, 1025), note)
  write(edit sheet, "Not drawn to one scale.", point(x, 1046), note)
}

fn draw_label(edit sheet: Canvas, kind: Kind) {
  (at, words) = (footing(kind), label(kind))
  write(edit sheet, words.name, at + point(0, 38), heading)
  write(edit sheet, words.latin, at + point(0, 60), latin)
  write(edit sheet, words.habit, at + point(0, 81), note)
  write(edit sheet, "Floated in {meters(kind.draft)}", at + point(28, 101), note)

  // A sample of its trail.
  trail = outline.parse("-82,97 ~-72,90 -62,96 ~-52,102 -42,95")
  sheet.stroke(outline.moved(trail, p => at + p), round_pen(color(species.rust(kind)), 2.2))
}

fn draw_ground(edit sheet: Canvas, at: Point) {
  patch = outline.moved(outline.parse("-142,-3 142,-3 ~110,15 ~-110,15 -142,-3"), p => at + p)
  sheet.shade(patch, whitewash, p => 1.3 - ((p.x - at.x) / 125.0).powi(2))
  sheet.shade(patch, ink, p => {
    shadow = 0.42 - ((p - at).over(point(210, 20))).length_squared()
    ruled(p.y, 3.0, shadow + 0.3 * field.noise(p.times(point(0.2, 1.0)), 3.0, 1))
  })
}

fn draw_portrait(edit sheet: Canvas, kind: Kind) {
  (at, boat) = (footing(kind), profiles.profile(kind))
  rust = color(species.rust(kind)).mix(color(0xb8551e), 0.4)

  // The water that isn't there is a dotted line.
  for x in -140..140 by 7 {
    from = at + point(F64(x), 0.5 - boat.waterline)
    sheet.stroke(outline.line(from, from + point(2.5, 0)), round_pen(faded_ink, 0.8))
  }

  sheet.stroke(placed(boat.rigging, kind), round_pen(ink, 0.65))
  sheet.stroke(placed(boat.spars, kind), round_pen(ink, 1.9))
  for run in placed(boat.houses, kind) {
    sheet.fill([run], whitewash)
    sheet.shade([run], rust, p => 0.15 + 0.8 * streaks(p))
    sheet.shade([run], ink, p => ruled(p.x, 3.0, 0.08 + 0.2 * field.noise(p, 25.0, 1)))
    sheet.stroke([run], round_pen(ink, 1.1))
  }

  hull = placed(boat.hull, kind)
  sheet.fill(hull, whitewash)
  sheet.shade(hull, rust, p => {
    (if at.y - p.y < boat.waterline { 0.75 } else { 0.45 }) + 0.7 * streaks(p)
  })

  // The engraved lines follow the sheer, and thicken toward the bilge.
  sheet.shade(hull, ink, p => {
    darkness = 0.42 - 0.3 * (at.y - p.y) / (boat.waterline + 12.0)
    ruled(p.y + (p.x - at.x).powi(2) / 1600.0, 3.0, darkness + 0.15 * field.noise(p, 18.0, 2))
  })

  sheet.stroke(placed(boat.plating, kind), round_pen(ink, 0.7, 0.8))
  sheet.stroke(hull, round_pen(ink, 1.4))
  sheet.fill(placed(boat.windows, kind), ink, 0.9)
  sheet.shade(placed(boat.holes, kind), ink, p => 0.95 * ruled(p.x, 5.0, 0.7))
  for center in placed(boat.portholes, kind).flat_map(run => copy run) {
    sheet.fill(outline.circle(center, 2.2), ink)
  }
}

// Rust runs down in streaks.
fn streaks(p: Point) -> F64 { field.noise(p.times(point(1.0, 0.12)), 5.0, 3) }

// Puts part of a portrait in its place, with its bow toward the plain.
fn placed(notation: Str, kind: Kind) -> Outline {
  facing = point(if Int(kind) < entries_per_side { 1.0 } else { -1.0 }, -1.0)
  outline.moved(outline.parse(notation), p => footing(kind) + p.times(facing))
}
