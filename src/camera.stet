// Which part of the plain is in view. Views are exact fractions, so that nothing is rounded until
// it's listed, and two ways to the same view give the same plate.
import ./field
import ./fleet
import ./lens { Lens }
import ./outline { point }
import ./plate

pub type Zoom = Int where 1 <= it <= 8

// The parts of a cell in which a boat's place, and half of a view at any zoom, are whole numbers.
pub const grain = 21 * fleet.unit

// It's measured on the plain, in `parts` to a cell.
pub type View {
  pub readonly left: Int,
  pub readonly top: Int,
  pub readonly width: Int,
  pub readonly height: Int,
  pub readonly parts: Int,
}
  // It lies within the plain, and has the shape of the border.
  claim @parts > 0 and @width > 0 and @width * field.height == @height * field.width
  claim 0 <= @left and @left + @width <= field.width * @parts
  claim 0 <= @top and @top + @height <= field.height * @parts

pub fn whole() -> View { around(0, 0, 1) }

// The view that's centered on a point, which is in grains, and then slid into the plain.
pub fn around(x: Int, y: Int, zoom: Zoom) -> View {
  claim result.parts == grain
  claim result.width * zoom == field.width * grain and result.height * zoom == field.height * grain
  claim is_just_slid(result.left, result.width, x, field.width * grain)
  claim is_just_slid(result.top, result.height, y, field.height * grain)

  (width, height) = (field.width * grain / zoom, field.height * grain / zoom)
  View {
    left: (x - width / 2).clamp(0, field.width * grain - width),
    top: (y - height / 2).clamp(0, field.height * grain - height),
    width,
    height,
    parts: grain,
  }
}

// A span is off center only if it's against the edge that it would otherwise have crossed.
spec fn is_just_slid(start: Int, length: Int, center: Int, edge: Int) -> Bool {
  (2 * start + length <= 2 * center or start == 0)
    and (2 * start + length >= 2 * center or start + length == edge)
}

// The view whose every edge is k/n of the way from this one's to another's.
pub fn View.toward(self, goal: View, k: Int, n: Int) -> View {
  require @parts == goal.parts, 1 <= k <= n

  claim result.parts == @parts * n
  claim result.left == @left * n + (goal.left - @left) * k
  claim result.top == @top * n + (goal.top - @top) * k
  claim result.width == @width * n + (goal.width - @width) * k
  claim result.height == @height * n + (goal.height - @height) * k

  View {
    left: @left * (n - k) + goal.left * k,
    top: @top * (n - k) + goal.top * k,
    width: @width * (n - k) + goal.width * k,
    height: @height * (n - k) + goal.height * k,
    parts: @parts * n,
  }
}

pub fn View.lens(self) -> Lens {
  Lens {
    corner: point(F64(@left) / F64(@parts), F64(@top) / F64(@parts)),
    zoom: F64(field.width * @parts) / F64(@width),
  }
}

// Its left, top, width and height on a whole plate.
pub fn View.listing(self) -> Text {
  (left, top) = (plate.plain_left + @rounded(@left), plate.plain_top + @rounded(@top))
  "{left} {top} {@rounded(@width)} {@rounded(@height)}"
}

// To the nearest cell, with halves going up.
fn View.rounded(self, length: Int) -> Int {
  claim (2 * result - 1) * @parts <= 2 * length < (2 * result + 1) * @parts

  (2 * length + @parts).floor_div(2 * @parts)
}

test "any view at a zoom of 1 is the whole plain" (x: i32, y: i32) {
  expect around(x, y, 1).lens() == lens.whole
}

expect around(580 * grain, 378 * grain, 8).lens() == Lens { corner: point(500, 325.5), zoom: 8.0 }

test "a glide ends on just the view that it was bound for" (x: u32, y: u32, from: Zoom, to: Zoom) {
  (start, goal) = (around(900 * grain, 77 * grain, from), around(x % 6_000_000, y % 4_000_000, to))
  frames = each(1, 7, 99_991, 100_000)
  expect start.toward(goal, frames, frames).lens() == goal.lens()
  if from != 1 and frames > 1 {
    expect not start.toward(whole(), frames - 1, frames).lens().is_whole()
  }
}
