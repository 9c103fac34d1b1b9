// Where the boats are. Herds only propose steps, and this module decides which ones are taken, so
// no habit of theirs can put a boat aground or against another.
//
// Each hull has a berth: a circle that holds it whichever way it points, with a stride to spare all
// around. Places are whole numbers, so that the rules are exact.
import ./field
import ./outline { Point, point }
import ./seabed { Seabed }
import ./species { Kind }

// The parts that a cell's side is divided into.
pub const unit = 256

// The longest step.
pub const stride = unit

pub data Spot { x: i32, y: i32 }
pub data Hull { kind: Kind, at: Spot }

pub type Fleet { pub readonly seabed: Seabed, pub readonly hulls: List<Hull> = [] }
  claim every hull in @hulls { is_afloat(@seabed, hull) }
  claim every i in 0..@hulls.size {
    every j in 0..@hulls.size {
      if i != j { are_apart(@hulls[i], @hulls[j]) }
    }
  }
  // Nothing carries a hull over a shoal or another boat, or changes the sea to make it float.
  claim every method {
    identical(@seabed, old @seabed)
      and @hulls.size >= (old @hulls).size
      and every i, hull in old @hulls {
        @hulls[i].kind == hull.kind and is_within(@hulls[i].at.x, @hulls[i].at.y, stride, hull.at)
      }
  }

pub spec fn is_within(x: Int, y: Int, radius: Int, center: Spot) -> Bool {
  (x - center.x) * (x - center.x) + (y - center.y) * (y - center.y) <= radius * radius
}

pub spec fn is_in_berth(x: Int, y: Int, hull: Hull) -> Bool {
  is_within(x, y, hull.kind.reach * unit + stride, hull.at)
}

pub spec fn depth_under(seabed: Seabed, x: Int, y: Int) -> Int {
  if 0 <= x < field.width * unit and 0 <= y < field.height * unit {
    seabed.depths[y / unit * field.width + x / unit]
  } else {
    0
  }
}

// The water would have cleared the keel at every point of the berth.
pub spec fn is_afloat(seabed: Seabed, hull: Hull) -> Bool {
  every x: Int, y: Int {
    if is_in_berth(x, y, hull) { depth_under(seabed, x, y) > hull.kind.draft }
  }
}

pub spec fn are_apart(a: Hull, b: Hull) -> Bool {
  not is_within(a.at.x, a.at.y, (a.kind.reach + b.kind.reach) * unit + 2 * stride, b.at)
}

pub fn spot_near(p: Point) -> Spot { Spot { x: in_units(p.x), y: in_units(p.y) } }

fn in_units(cells: F64) -> i32 {
  i32((cells * F64(unit)).round().to_int() else panic("a place is a finite number"))
}

pub fn Spot.point(self) -> Point { point(F64(@x), F64(@y)) / F64(unit) }

// The radius of a kind's berth, in cells.
pub fn berth(kind: Kind) -> Int { kind.reach + stride / unit }

fn squared_distance(a: Spot, b: Spot) -> Int {
  (dx, dy) = (Int(a.x) - b.x, Int(a.y) - b.y)
  dx * dx + dy * dy
}

// The place within a column or a row of cells that's nearest to a coordinate.
fn nearest_in(cell: Int, coordinate: Int) -> Int {
  coordinate.clamp(cell * unit, cell * unit + unit - 1)
}

// Whether any part of a cell is in a hull's berth.
fn touches(hull: Hull, column: Int, row: Int) -> Bool {
  (dx, dy) = (nearest_in(column, hull.at.x) - hull.at.x, nearest_in(row, hull.at.y) - hull.at.y)
  radius = berth(hull.kind) * unit
  dx * dx + dy * dy <= radius * radius
}

fn is_in_the_way(seabed: Seabed, hull: Hull, column: Int, row: Int) -> Bool {
  seabed.depth(column, row) <= hull.kind.draft and touches(hull, column, row)
}

pub fn floats(seabed: Seabed, hull: Hull) -> Bool {
  claim result == is_afloat(seabed, hull)

  radius = berth(hull.kind)
  (middle_column, middle_row) = (Int(hull.at.x).floor_div(unit), Int(hull.at.y).floor_div(unit))
  (left, top) = (middle_column - radius, middle_row - radius)
  (right, bottom) = (middle_column + radius + 1, middle_row + radius + 1)
  for row in top..bottom {
    invariant every r in top..row {
      every c in left..right { not is_in_the_way(seabed, hull, c, r) }
    }

    for column in left..right {
      invariant every c in left..column { not is_in_the_way(seabed, hull, c, row) }

      if is_in_the_way(seabed, hull, column, row) {
        spec x = nearest_in(column, hull.at.x)
        spec y = nearest_in(row, hull.at.y)
        prove is_in_berth(x, y, hull) and depth_under(seabed, x, y) <= hull.kind.draft
        return false
      }
    }
  }

  prove every x: Int, y: Int {
    if is_in_berth(x, y, hull) { depth_under(seabed, x, y) > hull.kind.draft }
  } by {
    if is_in_berth(x, y, hull) {
      berth_is_covered(hull, x, y)
      prove not is_in_the_way(seabed, hull, x.floor_div(unit), y.floor_div(unit))
    }
  }

  true
}

pub fn keeps_clear(hull: Hull, other: Hull) -> Bool {
  claim result == are_apart(hull, other)

  room = (berth(hull.kind) + berth(other.kind)) * unit
  squared_distance(hull.at, other.at) > room * room
}

pub fn Fleet.new(take seabed: Seabed) -> Fleet { Fleet { seabed } }

// Adds a hull at the end of the list, if it has depth and room.
pub fn Fleet.launch(edit self, hull: Hull) -> Bool {
  claim result
    == (is_afloat(@seabed, hull) and every other in old @hulls { are_apart(hull, other) })
  claim @hulls == if result { old @hulls + [hull] } else { old @hulls }
  claim identical(@seabed, old @seabed)

  if not floats(@seabed, hull) or not @hulls.all(other => keeps_clear(hull, other)) { return false }
  @hulls.push(hull)
  true
}

// Moves one hull, if the step is no longer than a stride and ends where it has depth and room.
pub fn Fleet.step(edit self, index: Int, to: Spot) -> Bool {
  require 0 <= index < @hulls.size

  spec before = (old @hulls)[index]
  spec after = Hull { kind: before.kind, at: to }
  claim result
    == (is_within(to.x, to.y, stride, before.at)
      and is_afloat(@seabed, after)
      and every i, other in old @hulls { i == index or are_apart(after, other) })
  claim @hulls.size == (old @hulls).size
  claim every i, hull in @hulls {
    hull == if result and i == index { after } else { (old @hulls)[i] }
  }

  claim identical(@seabed, old @seabed)

  moved = Hull { kind: @hulls[index].kind, at: to }
  if squared_distance(to, @hulls[index].at) > stride * stride { return false }
  for i, other in @hulls {
    if i != index and not keeps_clear(moved, other) { return false }
  }

  if not floats(@seabed, moved) { return false }
  @hulls[index] = moved
  true
}

// What mustn't happen, at any moment of a step. A moving hull's middle is always within a stride of
// where it stood, and the point (x, y) is any part of that hull.
pub proof fn no_keel_touches_ground(fleet: Fleet, index: Int, middle: Spot, x: Int, y: Int) {
  require 0 <= index < fleet.hulls.size
  require is_within(middle.x, middle.y, stride, fleet.hulls[index].at)
  require is_within(x, y, fleet.hulls[index].kind.reach * unit, middle)
  claim is_in_berth(x, y, fleet.hulls[index])
  claim depth_under(fleet.seabed, x, y) > fleet.hulls[index].kind.draft

  hull = fleet.hulls[index]
  triangle(
    x - middle.x,
    y - middle.y,
    hull.kind.reach * unit,
    middle.x - hull.at.x,
    middle.y - hull.at.y,
    stride,
  )
}

// Since a hull stays in its berth all through a step, this holds for moving hulls too.
pub proof fn no_ground_is_under_two_hulls(fleet: Fleet, i: Int, j: Int, x: Int, y: Int) {
  require 0 <= i < fleet.hulls.size, 0 <= j < fleet.hulls.size, i != j
  claim not (is_in_berth(x, y, fleet.hulls[i]) and is_in_berth(x, y, fleet.hulls[j]))

  (a, b) = (fleet.hulls[i], fleet.hulls[j])
  if is_in_berth(x, y, a) and is_in_berth(x, y, b) {
    triangle(
      a.at.x - x,
      a.at.y - y,
      a.kind.reach * unit + stride,
      x - b.at.x,
      y - b.at.y,
      b.kind.reach * unit + stride,
    )
  }
}

// The triangle inequality: two moves of at most `r` and `s` together go at most `r + s`.
proof fn triangle(a: Int, b: Int, r: Int, c: Int, d: Int, s: Int) {
  require r >= 0, s >= 0, a * a + b * b <= r * r, c * c + d * d <= s * s
  claim (a + c) * (a + c) + (b + d) * (b + d) <= (r + s) * (r + s)

  spec dot = a * c + b * d
  spec cross = a * d - b * c

  // By Lagrange's identity, the dot product is at most the product of the lengths.
  prove dot * dot + cross * cross == (a * a + b * b) * (c * c + d * d)
  products_keep_order(a * a + b * b, r * r, c * c + d * d, s * s)
  squares_keep_order(0, cross)
  squares_keep_order(r * s, dot)
}

proof fn products_keep_order(a: Int, b: Int, c: Int, d: Int) {
  require 0 <= a <= b, 0 <= c <= d
  claim a * c <= b * d
}

proof fn squares_keep_order(small: Int, large: Int) {
  claim large * large >= 0
  claim if 0 <= small < large { small * small < large * large }
}

// A point of the berth is in a cell that the berth touches, and that cell is near the hull's own.
proof fn berth_is_covered(hull: Hull, x: Int, y: Int) {
  require is_in_berth(x, y, hull)
  claim (x.floor_div(unit) - Int(hull.at.x).floor_div(unit)).abs() <= berth(hull.kind)
  claim (y.floor_div(unit) - Int(hull.at.y).floor_div(unit)).abs() <= berth(hull.kind)
  claim touches(hull, x.floor_div(unit), y.floor_div(unit))

  squares_keep_order(berth(hull.kind) * unit, (x - hull.at.x).abs())
  squares_keep_order(berth(hull.kind) * unit, (y - hull.at.y).abs())
  squares_keep_order(
    (nearest_in(x.floor_div(unit), hull.at.x) - hull.at.x).abs(),
    (x - hull.at.x).abs(),
  )
  squares_keep_order(
    (nearest_in(y.floor_div(unit), hull.at.y) - hull.at.y).abs(),
    (y - hull.at.y).abs(),
  )
}
