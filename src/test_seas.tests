// Simple seas, for the tests of other modules.
import math { tau }
import random
import ./boat { Plain }
import ./crust { Crust }
import ./field
import ./fleet { Fleet }
import ./outline { Point, point }
import ./seabed { Seabed }

pub const middle = point(640, 420)

// Unmarked salt, with no boats on it yet.
pub fn plain_of(take sea: Seabed) -> Plain {
  Plain { boats: Fleet(sea), crust: Crust(), rng: random.new(1) }
}

// A sea whose depth at each cell is worked out from its distance from the middle.
pub fn round_sea(depth_at: fn(F64) -> F64) -> Seabed {
  Seabed {
    depths: List.filled_by(field.area, cell => {
      depth_at((field.center(cell) - middle).length()).to_int_clamped(low: 0)
    }),
  }
}

// It's 200 cells from the middle to the shore, and deepens by 6 centimeters with each cell.
pub fn bowl() -> Seabed { round_sea(radius => (200.0 - radius) * 6.0) }

// The bowl, cut in two by a bank that runs north and south. A neck in the middle of the bank is a
// little too narrow for two skiffs to pass.
pub fn two_pools() -> Seabed {
  var sea = bowl()
  for cell in 0..field.area {
    offset = field.center(cell) - middle
    if offset.x.abs() < 3.0 and offset.y.abs() > 11.0 { sea.depths[cell] = 0 }
  }

  sea
}

// A deep, round sea, with thin spits that run in from the shore like spokes.
pub fn wheel(spits: Int) -> Seabed {
  Seabed {
    depths: List.filled_by(field.area, cell => {
      offset = field.center(cell) - middle
      radius = offset.length()
      turn = offset.y.atan2(offset.x) * F64(spits) / tau
      from_spit = (turn - turn.round()).abs() * tau / F64(spits) * radius
      if radius < 90.0 or (radius < 240.0 and from_spit > 3.0) { 1000 } else { 0 }
    }),
  }
}

pub fn distance_from_middle(at: Point) -> F64 { (at - middle).length() }

// The seas below are many small ones, each in a tile of its own. The tiles are numbered row by row.
const tile_width = 320
const tile_height = 140
const tiles_in_a_row = field.width / tile_width
pub const tile_count = tiles_in_a_row * (field.height / tile_height)

pub fn tile_of(cell: Int) -> Int {
  cell / field.width / tile_height * tiles_in_a_row + cell % field.width / tile_width
}

pub fn middle_of_tile(number: Int) -> Point {
  (column, row) = (number % tiles_in_a_row, number / tiles_in_a_row)
  point((F64(column) + 0.5) * F64(tile_width), (F64(row) + 0.5) * F64(tile_height))
}

// `is_water` is given a tile's number and a place in that tile. The water is deep enough for all.
fn tiled(is_water: fn(Int, Point) -> Bool) -> Seabed {
  Seabed {
    depths: List.filled_by(field.area, cell => {
      if is_water(tile_of(cell), field.center(cell)) { 1000 } else { 0 }
    }),
  }
}

// Each has two pools that lie west and east of a neck, which is in the middle of its tile. The
// first neck is `narrowest` cells wide, and each is `widening` cells wider than the one before.
pub fn hourglasses(narrowest: F64, widening: F64) -> Seabed {
  tiled((number, at) => {
    offset = (at - middle_of_tile(number)).abs()
    half_width = (narrowest + widening * F64(number)) / 2.0 + offset.x * offset.x / 200.0
    offset.x < 140.0 and offset.y < min(half_width, 60.0)
  })
}

pub fn middle_of_hollow(number: Int) -> Point { middle_of_tile(number) - point(85, 0) }

// Each has a round hollow of a `radius` in the west, and an oblong pool in the east. A channel
// joins them, unless its `width` is 0.
pub fn hollows(radius: fn(Int) -> F64, width: fn(Int) -> F64) -> Seabed {
  tiled((number, at) => {
    offset = at - middle_of_hollow(number)
    past_shore = offset.x - radius(number)
    is_channel = offset.x > 0.0 and past_shore < 10.0 and offset.y.abs() < width(number) / 2.0
    is_pool = 4.0 < past_shore < 164.0 and offset.y.abs() < 60.0
    offset.length() < radius(number) or is_channel or is_pool
  })
}

// The same, but each hollow has only a creek, which ends at a `length` from the hollow's middle.
pub fn blind_creeks(radius: F64, width: F64, length: fn(Int) -> F64) -> Seabed {
  tiled((number, at) => {
    offset = at - middle_of_hollow(number)
    is_creek = 0.0 < offset.x < length(number) and offset.y.abs() < width / 2.0
    offset.length() < radius or is_creek
  })
}
