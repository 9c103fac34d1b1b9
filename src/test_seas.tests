// Simple seas, for the tests of other modules.
import math { tau }
import ./field
import ./outline { Point, point }
import ./seabed { Seabed }

pub const middle = point(640, 420)

// A sea whose depth at each cell is worked out from its distance from the middle.
pub fn round_sea(depth_at: fn(F64) -> F64) -> Seabed {
  Seabed {
    depths: List.filled_by(field.area, cell => {
      depth_at((field.center(cell) - middle).length()).to_int_clamped(low: 0)
    }),
  }
}

// It's 200 cells from the middle to the shore, and deepens by 6 centimeters with each cell.
pub fn bowl() -> Seabed { round_sea(radius => (200.0 - radius) * 6.0) }

// The bowl, cut in two by a bank that runs north and south. A neck in the middle of the bank is a
// little too narrow for two skiffs to pass.
pub fn two_pools() -> Seabed {
  var sea = bowl()
  for cell in 0..field.area {
    offset = field.center(cell) - middle
    if offset.x.abs() < 3.0 and offset.y.abs() > 11.0 { sea.depths[cell] = 0 }
  }

  sea
}

// A deep, round sea, with thin spits that run in from the shore like spokes.
pub fn wheel(spits: Int) -> Seabed {
  Seabed {
    depths: List.filled_by(field.area, cell => {
      offset = field.center(cell) - middle
      radius = offset.length()
      turn = offset.y.atan2(offset.x) * F64(spits) / tau
      from_spit = (turn - turn.round()).abs() * tau / F64(spits) * radius
      if radius < 90.0 or (radius < 240.0 and from_spit > 3.0) { 1000 } else { 0 }
    }),
  }
}

pub fn distance_from_middle(at: Point) -> F64 { (at - middle).length() }

// The plain has room for this many hourglasses, in rows of 4.
pub const hourglass_count = 24

pub fn middle_of_hourglass(number: Int) -> Point {
  point(F64(number % 4 * 320 + 160), F64(number / 4 * 140 + 70))
}

// Separate seas, each of two deep pools that lie west and east of a neck. The first neck is
// `narrowest` cells wide, and each is `widening` cells wider than the one before.
pub fn hourglasses(narrowest: F64, widening: F64) -> Seabed {
  Seabed {
    depths: List.filled_by(field.area, cell => {
      number = cell / field.width / 140 * 4 + cell % field.width / 320
      offset = (field.center(cell) - middle_of_hourglass(number)).abs()
      half_width = (narrowest + widening * F64(number)) / 2.0 + offset.x * offset.x / 200.0
      if offset.x < 140.0 and offset.y < min(half_width, 60.0) { 1000 } else { 0 }
    }),
  }
}

// Separate seas, laid out as the hourglasses are. Each has a round hollow of a `radius` in the
// west, and an oblong pool in the east. A channel joins them, unless its `width` is 0.
pub fn hollows(radius: fn(Int) -> F64, width: fn(Int) -> F64) -> Seabed {
  Seabed {
    depths: List.filled_by(field.area, cell => {
      number = cell / field.width / 140 * 4 + cell % field.width / 320
      offset = field.center(cell) - middle_of_hollow(number)
      past_shore = offset.x - radius(number)
      is_channel = offset.x > 0.0 and past_shore < 10.0 and offset.y.abs() < width(number) / 2.0
      is_pool = 4.0 < past_shore < 164.0 and offset.y.abs() < 60.0
      if offset.length() < radius(number) or is_channel or is_pool { 1000 } else { 0 }
    }),
  }
}

// The same, but each hollow has only a creek, which ends at a `length` from the hollow's middle.
pub fn blind_creeks(radius: F64, width: F64, length: fn(Int) -> F64) -> Seabed {
  Seabed {
    depths: List.filled_by(field.area, cell => {
      number = cell / field.width / 140 * 4 + cell % field.width / 320
      offset = field.center(cell) - middle_of_hollow(number)
      is_creek = 0.0 < offset.x < length(number) and offset.y.abs() < width / 2.0
      if offset.length() < radius or is_creek { 1000 } else { 0 }
    }),
  }
}

pub fn middle_of_hollow(number: Int) -> Point { middle_of_hourglass(number) - point(85, 0) }
