// Magnifies a part of the plain, so that it fills the plate's border.
import ./field
import ./outline { Point, point }
import ./plate { plain_left, plain_top }

// `corner` is the top left of the ground that's in view, and `zoom` the pixels to a cell.
pub data Lens { corner: Point, zoom: F64 }

pub const whole = Lens { corner: point(0, 0), zoom: 1.0 }

pub fn Lens.is_whole(self) -> Bool { @zoom == 1.0 }

pub fn Lens.on_plate(self, ground: Point) -> Point { plate.on_plate((ground - @corner) * @zoom) }

// The ground under the middle of one of the plate's pixels.
pub fn Lens.ground_at(self, x: Int, y: Int) -> Point {
  @corner + point(F64(x - plain_left) + 0.5, F64(y - plain_top) + 0.5) / @zoom
}

// How strongly to draw a detail that appears between two zooms, from 0 to 1. Nothing may appear
// all at once, or it would flash in a glide.
pub fn Lens.detail(self, from: F64, to: F64) -> F64 {
  share = ((@zoom - from) / (to - from)).clamp(0.0, 1.0)
  share * share * (3.0 - 2.0 * share)
}

test "a pixel's ground is drawn on that pixel" {
  close = Lens { corner: point(100.25, 7), zoom: 4.0 }
  expect close.on_plate(close.corner) == point(320, 122)
  expect close.on_plate(close.ground_at(500, 300)) == point(500.5, 300.5)
  expect whole.ground_at(323, 124) == field.center(field.index(3, 2))
}
