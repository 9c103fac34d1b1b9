// The plain is a grid of square cells, each of which is one pixel of the plate.
import shading
import ./outline { Point, point }

pub const width = 1280
pub const height = 840
pub const area = width * height

pub fn has(x: Int, y: Int) -> Bool { 0 <= x < width and 0 <= y < height }

// Where a cell is in a list that has one item for each cell.
pub fn index(x: Int, y: Int) -> Int { y * width + x }

pub fn center(cell: Int) -> Point { point(F64(cell % width) + 0.5, F64(cell / width) + 0.5) }

// The cell that holds a point, which has to be on the plain.
pub fn cell_at(p: Point) -> Int {
  x = p.x.floor().to_int(0, width - 1) else panic("a point is east or west of the plain")
  y = p.y.floor().to_int(0, height - 1) else panic("a point is north or south of the plain")
  index(x, y)
}

// The cells beside a cell. Past an edge of the plain, that's the cell itself.
pub fn neighbors(cell: Int) -> [Int; 4] {
  (x, y) = (cell % width, cell / width)
  [
    index(max(x - 1, 0), y),
    index(min(x + 1, width - 1), y),
    index(x, max(y - 1, 0)),
    index(x, min(y + 1, height - 1)),
  ]
}

// Each cell's distance from the nearest source, to within a fraction of a cell. It's `area` or more
// if there's no source. Two sweeps hand each cell's nearest source on to the cells that follow it.
pub fn distances(is_source: fn(Int) -> Bool) -> List<F64> {
  var nearest = List.filled_by(area, cell => if is_source(cell) { (0, 0) } else { (area, area) })
  for forward in [1, -1] {
    for row in 0..height {
      y = if forward == 1 { row } else { height - 1 - row }
      for x in 0..width {
        for (dx, dy) in [(-1, 0), (-1, -forward), (0, -forward), (1, -forward)] {
          adopt_if_nearer(edit nearest, x, y, dx, dy)
        }
      }

      for x in reverse 0..width { adopt_if_nearer(edit nearest, x, y, 1, 0) }
    }
  }

  nearest.map(((dx, dy)) => F64(dx * dx + dy * dy).sqrt())
}

inline fn adopt_if_nearer(edit nearest: [(Int, Int)], x: Int, y: Int, dx: Int, dy: Int) {
  if not has(x + dx, y + dy) { return }
  (own, other) = (nearest[index(x, y)], nearest[index(x + dx, y + dy)])
  (to_x, to_y) = (other.0 + dx, other.1 + dy)
  if to_x * to_x + to_y * to_y < own.0 * own.0 + own.1 * own.1 {
    nearest[index(x, y)] = (to_x, to_y)
  }
}

// Replaces each value by the mean of those in a square around it.
pub fn blurred(values: [F64], radius: Size) -> List<F64> {
  across = blurred_along(values, radius, width, 1, height, width)
  blurred_along(across, radius, height, width, width, 1)
}

fn blurred_along(
  values: [F64],
  radius: Size,
  length: Int,
  step: Int,
  lines: Int,
  line_step: Int,
) -> List<F64> {
  var means = List.filled(area, 0.0), totals = List.filled(length + 1, 0.0)
  for line in 0..lines {
    start = line * line_step
    for i in 0..length { totals[i + 1] = totals[i] + values[start + i * step] }
    for i in 0..length {
      (from, to) = (max(i - radius, 0), min(i + radius + 1, length))
      means[start + i * step] = (totals[to] - totals[from]) / F64(to - from)
    }
  }

  means
}

// Smooth noise from about -1 to 1, whose largest bumps are `size` cells apart.
pub fn noise(at: Point, size: F64, octaves: Int) -> F64 {
  var total = 0.0, weight = 1.0, place = at / size
  for _ in 0..octaves {
    // Turning each octave hides the lattice that it's built on.
    place = place.rotate(point(0.8, 0.6)) + point(17.3, 5.9)
    total += weight * (F64(shading.noise(place.to_f32())) - 0.5)
    weight *= 0.5
    place = place * 2.0
  }

  total * 1.3
}

expect center(index(3, 2)) == point(3.5, 2.5)
expect has(0, 0) and has(width - 1, height - 1) and not has(width, 0) and not has(0, -1)

test "distances match a search of every source" {
  sources = [index(0, 0), index(700, 30), index(640, 420), index(650, 433), index(1279, 800)]
  for cell, distance in distances(cell => sources.has(cell)) {
    exact = sources.map(source => (center(source) - center(cell)).length()).min_by(d => d)
    expect exact is some(d) and d - 1e-9 <= distance < d + 0.1
  }
}

test "a blur spreads a value evenly over its square" {
  means = blurred(List.filled_by(area, cell => if cell == index(5, 5) { 9.0 } else { 0.0 }), 1)
  expect means[index(4, 6)] == 1.0 and means[index(3, 5)] == 0.0 and means.sum() == 9.0
}
