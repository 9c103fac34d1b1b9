// One boat's own habits: keeping to its depth, looking for fresh crust, and giving way to others.
import math { tau }
import random
import ./crust { Bite, Crust }
import ./field
import ./fleet { Fleet }
import ./outline { Point, direction }
import ./pasture { Pasture }

// What all the boats share.
pub data Plain { boats: Fleet, crust: Crust, rng: random.Rng }

pub data Boat {
  index: Int,  // Its hull's position in the fleet.
  heading: Point,
  lane: F64 = inmost_lane,  // The slack that it's trying to keep.
  progress: Point = outline.point(0, 0),  // Its recent steps added up, with the older ones fading.
  frustration: Int = 0,  // How many steps it has been getting nowhere.
  shying: Int = 0,  // How many more steps it will spend backing out of a crowd.
  escape: Point = outline.point(0, 0),  // The way that it shies.
}

// Where a boat would like to go, and at what share of its pace.
pub data Wish { toward: Point, haste: F64, bite: Bite }

pub const inmost_lane = 1.2

const patience = 40

pub fn Boat.place(self, plain: Plain) -> Point { plain.boats.hulls[@index].at.point() }

// The way along the shoal that brings the boat into its lane.
pub fn Boat.grazing_course(self, plain: Plain, pasture: Pasture) -> Point {
  at = @place(plain)
  ahead = at + @heading * 2.0
  correction = ((@lane - pasture.slack_at(at)) / 4.0).clamp(-0.9, 0.9)
  (pasture.alongshore(ahead) + pasture.seaward(ahead) * correction).normalize_or_zero()
}

// Thicker crust tempts a boat to one side, but the more water it feels under its keel, the more
// it's drawn back. `daring` is how many centimeters it will put up with for the best crust.
pub fn Boat.choose_lane(edit self, plain: Plain, pasture: Pasture, daring: F64) {
  at = @place(plain)
  seaward = pasture.seaward(at)
  ahead = at + @heading * F64(pasture.kind.reach - 2)
  inshore = plain.crust.patches[field.cell_at(ahead - seaward * 2.0)].cropped
  offshore = plain.crust.patches[field.cell_at(ahead + seaward * 2.0)].cropped
  temptation = (F64(inshore - offshore) / 60.0).clamp(-1.0, 1.0)

  shoal_side = field.cell_at(at - seaward * F64(pasture.kind.reach))
  clearance = F64(plain.boats.seabed.depths[shoal_side] - pasture.kind.draft)
  drift = 0.12 * (temptation + 0.5 - clearance / daring)
  @lane = max(min(@lane + drift, pasture.slack_at(at) + 3.0), inmost_lane)
}

// Takes one step, as near to the wish as the ground and the other boats allow.
pub fn Boat.walk(edit self, edit plain: Plain, pasture: Pasture, wish: Wish) {
  from = @place(plain)
  wanted = if @shying > 0 { @escape } else { wish.toward }
  course = (wanted + @wariness(plain, pasture, wanted)).normalize() else @heading
  @turn_toward(course, 1.3 / F64(pasture.kind.reach))

  // A boat that has far to turn does so almost on the spot.
  haste = if @shying > 0 { 1.0 } else { wish.haste }
  length = min(pasture.kind.pace * haste * max(@heading.dot(course), 0.1), 0.99)
  for swerve in [0.0, 0.5, -0.5, 1.0, -1.0, 1.6, -1.6] {
    step = @heading.rotate(direction(swerve)) * length * (1.0 - 0.4 * swerve.abs())
    if plain.boats.step(@index, fleet.spot_near(from + step)) { break }
  }

  step = @place(plain) - from
  is_at_ease = @shying == 0 and wanted.dot(course) > 0.9
  rust = F64(wish.bite.rust) * step.length() * if is_at_ease { 1.0 } else { 0.3 }
  crop = F64(wish.bite.crop) * step.length()
  bite = Bite { crop: u8(crop.to_int_clamped()), rust: u8(rust.to_int_clamped()) }
  plain.crust.graze(plain.boats, @index, bite)
  @keep_temper(step, pasture.kind.pace * haste, edit plain.rng)
}

// A push away from shoals, and around any boat that's in the way.
fn Boat.wariness(self, plain: Plain, pasture: Pasture, wanted: Point) -> Point {
  at = @place(plain)
  var push = pasture.seaward(at) * (0.6 - pasture.slack_at(at)).clamp(0.0, 2.0)
  for index, other in plain.boats.hulls {
    offset = other.at.point() - at
    room = F64(fleet.berth(pasture.kind) + fleet.berth(other.kind))
    if index == @index or offset.length_squared() > (room + 4.0).powi(2) { continue }
    toward = offset.normalize_or_zero()
    closeness = (room + 4.0 - offset.length()) / 4.0
    push -= toward * closeness * (max(toward.dot(wanted), 0.0) + 0.1)
  }

  push
}

fn Boat.turn_toward(edit self, course: Point, most: F64) {
  angle = @heading.cross(course).atan2(@heading.dot(course))
  @heading = @heading.rotate(direction(angle.clamp(-most, most))).normalize_or_zero()
}

// A boat that gets nowhere for long enough shies off in any direction, which breaks up a jam.
fn Boat.keep_temper(edit self, step: Point, wanted_length: F64, edit rng: random.Rng) {
  @progress = @progress * 0.9 + step * 0.1
  @frustration = if @progress.length() < 0.15 * wanted_length { @frustration + 1 } else { 0 }
  @shying = max(@shying - 1, 0)
  if @frustration > patience {
    @frustration = 0
    @shying = rng.between(15, 45)
    @escape = direction(tau * rng.float())
  }
}
