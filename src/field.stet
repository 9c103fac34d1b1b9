// The plain is a grid of square cells, each of which is one pixel of the plate.
import shading
import ./outline { Point, point }

pub const width = 1280
pub const height = 840
pub const area = width * height

pub fn has(x: Int, y: Int) -> Bool { 0 <= x < width and 0 <= y < height }

// Where a cell is in a list that has one item for each cell.
pub fn index(x: Int, y: Int) -> Int { y * width + x }

pub fn center(cell: Int) -> Point { point(F64(cell % width) + 0.5, F64(cell / width) + 0.5) }

// Smooth noise from about -1 to 1, whose largest bumps are `size` cells apart.
pub fn noise(at: Point, size: F64, octaves: Int) -> F64 {
  var total = 0.0, weight = 1.0, place = at / size
  for _ in 0..octaves {
    // Turning each octave hides the lattice that it's built on.
    place = place.rotate(point(0.8, 0.6)) + point(17.3, 5.9)
    total += weight * (F64(shading.noise(place.to_f32())) - 0.5)
    weight *= 0.5
    place = place * 2.0
  }

  total * 1.3
}

expect center(index(3, 2)) == point(3.5, 2.5)
expect has(0, 0) and has(width - 1, height - 1) and not has(width, 0) and not has(0, -1)
