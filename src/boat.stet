// One boat's own habits: keeping to its depth, looking for fresh crust, and giving way to others.
import math { tau }
import random
import ./crust { Bite, Crust }
import ./departures { Departures }
import ./field
import ./fleet { Fleet, Hull }
import ./outline { Point, direction }
import ./pasture { Pasture }
import ./species { Kind }

// What all the boats share.
pub data Plain {
  boats: Fleet,
  crust: Crust,
  rng: random.Rng,
  departures: Departures = Departures(),
}

// What no amount of walking changes: the sea, the boats that there are, the furrows that have been
// cut, and that the chart tells no lie.
pub spec fn carries_on(before: Plain, after: Plain) -> Bool {
  identical(after.boats.seabed, before.boats.seabed)
    and after.boats.hulls.size == before.boats.hulls.size
    and (every i, hull in after.boats.hulls { hull.kind == before.boats.hulls[i].kind })
    and before.crust.furrows.is_prefix_of(after.crust.furrows)
    and if crust.is_true_to(before.crust, before.boats.seabed) {
      crust.is_true_to(after.crust, after.boats.seabed)
    }
}

pub data Boat {
  index: Int,  // Its hull's position in the fleet.
  heading: Point,
  lane: F64 = inmost_lane,                // The slack that it's trying to keep.
  progress: Point = outline.point(0, 0),  // Its recent steps added up, with the older ones fading.
  steps_frustrated: Int = 0,              // How long it has been getting nowhere.
  dodge: Dodge? = none,
  milestone: Point = outline.point(0, 0),  // Where it was when it last got a spacing further on.
  spacings_tried: F64 = 0.0,  // How far it would have come since then, if nothing had held it up.
}

// A spell of shying or of giving way, in which a boat ignores where it wishes to go. Herd.advance
// says how these rank with its other ways of getting unstuck.
pub data Dodge { toward: Point, steps_left: Int }

// Where a boat would like to go, at what share of its pace, and how little slack it will accept.
pub data Wish { toward: Point, haste: F64, bite: Bite, least_slack: F64 = 0.0 }

pub const inmost_lane = 1.2

// On a flat bed the depth hardly draws a boat back, and its trail would wander off the contour.
const outmost_lane = 18.0

// A boat on the move hardly stops to eat, so its crossing barely shows on the chart.
pub const nibble = Bite { crop: 1, rust: 12 }

const steps_before_shying = 40

// The young back out for a stalled elder before it comes to giving way itself.
const spacings_before_stalling = 1.5
const spacings_before_giving_way = 2.5

const foresight = 3.0
const bearings = 24

// The distance that a boat likes to keep from the one ahead.
pub fn spacing(kind: Kind) -> Int { fleet.berth(kind) * 2 + 6 }

pub fn Boat.place(self, plain: Plain) -> Point { plain.boats.hulls[@index].at.point() }

// The way along the shoal that brings the boat into its lane.
pub fn Boat.grazing_course(self, plain: Plain, pasture: Pasture) -> Point {
  at = @place(plain)
  ahead = at + @heading * 2.0
  correction = ((@lane - pasture.slack_at(at)) / 4.0).clamp(-0.9, 0.9)
  (pasture.alongshore(ahead) + pasture.seaward(ahead) * correction).normalize_or_zero()
}

// Thicker crust tempts a boat to one side, but the more water it feels under its keel, the more
// it's drawn back. `daring` is how many centimeters it will put up with for the best crust.
pub fn Boat.choose_lane(edit self, plain: Plain, pasture: Pasture, daring: F64) {
  at = @place(plain)
  seaward = pasture.seaward(at)
  ahead = at + @heading * F64(pasture.kind.reach - 2)
  inshore = plain.crust.patches[field.cell_at(ahead - seaward * 2.0)].cropped
  offshore = plain.crust.patches[field.cell_at(ahead + seaward * 2.0)].cropped
  temptation = (F64(inshore - offshore) / 60.0).clamp(-1.0, 1.0)

  shoal_side = field.cell_at(at - seaward * F64(pasture.kind.reach))
  clearance = F64(plain.boats.seabed.depths[shoal_side] - pasture.kind.draft)
  drift = 0.12 * (temptation + 0.5 - clearance / daring)
  @lane = min(@lane + drift, pasture.slack_at(at) + 3.0).clamp(inmost_lane, outmost_lane)
}

// Takes one step, as near to the wish as the ground and the other boats allow.
pub fn Boat.walk(edit self, edit plain: Plain, pasture: Pasture, wish: Wish) {
  claim carries_on(old plain, plain)

  // Only this boat moves, by a stride at most, and the salt changes only where it then stands.
  claim every i, hull in plain.boats.hulls {
    if i == @index {
      fleet.is_within(hull.at.x, hull.at.y, fleet.stride, (old plain.boats.hulls)[i].at)
    } else {
      hull == (old plain.boats.hulls)[i]
    }
  }

  claim every cell in 0..field.area {
    plain.crust.patches[cell] == (old plain.crust.patches)[cell]
      or crust.is_under(cell, plain.boats.hulls[@index])
  }

  from = @place(plain)
  wanted = @dodge?.toward else wish.toward
  course = @open_course(plain, pasture, wanted, wish.least_slack)
  @turn_toward(course, 1.3 / F64(pasture.kind.reach))

  // A boat that has far to turn does so almost on the spot.
  haste = if @dodge is none { wish.haste } else { 1.0 }
  length = min(pasture.kind.pace * haste * max(@heading.dot(course), 0.1), 0.99)
  for swerve in [0.0, 0.5, -0.5, 1.0, -1.0, 1.6, -1.6] {
    step = @heading.rotate(direction(swerve)) * length * (1.0 - 0.4 * swerve.abs())
    if plain.boats.step(@index, fleet.spot_near(from + step)) { break }
  }

  step = @place(plain) - from

  // It only puts its head down to graze while it's in its lane, and not dodging.
  is_at_ease =
    step.normalize_or_zero().dot(wish.toward) > 0.8 and pasture.slack_at(from) < @lane + 2.5
  bite = if is_at_ease { wish.bite } else { nibble }
  plain.crust.graze(plain.boats, @index, bite_over(step.length(), bite))

  @count_down_dodge()
  @keep_temper(step, pasture.kind.pace * haste, edit plain.rng)
  @count_try(@place(plain), pasture.kind, haste)
  if @spacings_tried >= spacings_before_giving_way and @dodge is none {
    @give_way(plain.boats, pasture.kind, edit plain.rng)
  }
}

// Scales a bite by the length of a step, so that a slow boat leaves the same line as a quick one.
fn bite_over(length: F64, bite: Bite) -> Bite {
  Bite {
    crop: u8((F64(bite.crop) * length).round().to_int_clamped()),
    rust: u8((F64(bite.rust) * length).round().to_int_clamped()),
  }
}

// The direction nearest to the wanted one that's clear of shoals and boats for a little way. It
// favors the present heading too, so that a boat that has begun to go around one side keeps to it.
fn Boat.open_course(self, plain: Plain, pasture: Pasture, wanted: Point, least: F64) -> Point {
  at = @place(plain)
  var neighbors = List<(Point, F64)>()
  for index, other in plain.boats.hulls {
    room = F64(fleet.berth(pasture.kind) + fleet.berth(other.kind))
    gap = (other.at.point() - at).length_squared()
    if index != @index and gap < (room + foresight + 1.0).powi(2) {
      neighbors.push((other.at.point(), min(room + 1.0, gap.sqrt())))
    }
  }

  least_slack = min(pasture.slack_at(at) + 0.5, least)
  var best = wanted, best_score = -F64.infinity()
  for turn in 0..bearings {
    course = wanted.rotate(direction(tau * F64(turn) / F64(bearings)))
    probe = at + course * foresight
    is_open = is_ground_open(probe, least_slack, plain.boats, pasture)
      and neighbors.all(((place, room)) => (place - probe).length() >= room)
    if not is_open { continue }
    if turn == 0 { return wanted }
    score = course.dot(wanted) + 0.8 * course.dot(@heading)
    if score > best_score { (best, best_score) = (course, score) }
  }

  best
}

// Where there's no slack to go by, a boat feels for the ground itself.
fn is_ground_open(at: Point, least_slack: F64, boats: Fleet, pasture: Pasture) -> Bool {
  (slack, hull) = (pasture.slack_at(at), Hull { kind: pasture.kind, at: fleet.spot_near(at) })
  slack >= least_slack and (slack >= 0.0 or fleet.floats(boats.seabed, hull))
}

fn Boat.turn_toward(edit self, course: Point, most: F64) {
  angle = @heading.cross(course).atan2(@heading.dot(course))
  @heading = @heading.rotate(direction(angle.clamp(-most, most))).normalize_or_zero()
}

fn Boat.count_down_dodge(edit self) {
  if edit @dodge is some(dodge) and dodge.steps_left > 1 {
    dodge.steps_left -= 1
  } else {
    @dodge = none
  }
}

// A boat that gets nowhere for long enough shies off in any direction, which breaks up a jam.
fn Boat.keep_temper(edit self, step: Point, wanted_length: F64, edit rng: random.Rng) {
  @progress = @progress * 0.9 + step * 0.1
  is_getting_nowhere = @progress.length() < 0.15 * wanted_length
  @steps_frustrated = if is_getting_nowhere { @steps_frustrated + 1 } else { 0 }
  if @steps_frustrated > steps_before_shying {
    @steps_frustrated = 0
    steps_left = rng.between(15, 45)
    @dodge = Dodge { toward: direction(tau * rng.float()), steps_left }
  }
}

pub fn Boat.count_try(edit self, at: Point, kind: Kind, haste: F64) {
  // One that's only creeping along in a queue tires of it too.
  @spacings_tried += kind.pace * max(haste, 0.5) / F64(spacing(kind))
  if (at - @milestone).length() > F64(spacing(kind)) { (@milestone, @spacings_tried) = (at, 0.0) }
}

pub fn Boat.is_stalled(self) -> Bool { @spacings_tried > spacings_before_stalling }

// Shying is too brief to clear a neck, where two boats would just meet again. So the one that was
// launched first has the right of way, and the other backs off by a berth's width or two.
fn Boat.give_way(edit self, boats: Fleet, kind: Kind, edit rng: random.Rng) {
  at = boats.hulls[@index].at.point()
  var away = outline.point(0, 0)
  for senior in boats.hulls[..@index] {
    gap = at - senior.at.point()
    is_alongside =
      gap.length() < F64(fleet.berth(kind) + fleet.berth(senior.kind)) + foresight + 1.0
    if is_alongside { away += gap.normalize_or_zero() }
  }

  toward = away.normalize() else return
  steps_per_width = (F64(2 * fleet.berth(kind)) / kind.pace).to_int_clamped()
  @dodge = Dodge { toward, steps_left: rng.between(steps_per_width, 2 * steps_per_width) }
}
