// A picture in memory, with antialiased strokes and fills. Whatever falls outside it is cut off.
import ./outline { Outline, Point, point }

pub data Color { red: u8, green: u8, blue: u8 }

// A broad nib, which draws `thick` downstrokes and `thin` cross strokes.
pub data Pen { color: Color, thick: F64, thin: F64, opacity: F64 = 1.0 }

pub type Canvas {
  pub readonly width: Size,
  pub readonly height: Size,
  bytes: List<u8>,
  opening: Window,  // Strokes and fills are cut off at its edges.
}

// The pixels from `left` and `top` up to, but not including, `right` and `bottom`.
pub data Window { left: Int, top: Int, right: Int, bottom: Int }

const scanlines_per_pixel = 4

pub fn color(hex: u32) -> Color {
  Color { red: u8.wrap(hex >> 16), green: u8.wrap(hex >> 8), blue: u8.wrap(hex) }
}

pub fn Color.mix(self, other: Color, share: F64) -> Color {
  Color {
    red: mix_channel(@red, other.red, share),
    green: mix_channel(@green, other.green, share),
    blue: mix_channel(@blue, other.blue, share),
  }
}

fn mix_channel(from: u8, to: u8, share: F64) -> u8 {
  u8((F64(from) + (F64(to) - F64(from)) * share + 0.5).to_int_clamped(0, 255))
}

pub fn round_pen(color: Color, width: F64, opacity: F64 = 1.0) -> Pen {
  Pen { color, thick: width, thin: width, opacity }
}

fn Pen.width_along(self, stroke: Point) -> F64 {
  across_nib = stroke.normalize_or_zero().cross(point(0.87, -0.49)).abs()
  @thin + (@thick - @thin) * across_nib * across_nib
}

// The ink of ruled lines `pitch` apart, which swell from nothing to solid as `darkness` nears 1.
pub fn ruled(across: F64, pitch: F64, darkness: F64) -> F64 {
  from_line = (across.floor_mod(pitch) - pitch / 2.0).abs()
  half_width = max(darkness, 0.0) * pitch / 2.0
  max(min(from_line + half_width, 0.5) - max(from_line - half_width, -0.5), 0.0)
}

pub fn Canvas.new(width: Size, height: Size, background: Color) -> Canvas {
  pixel = [background.red, background.green, background.blue]
  Canvas {
    width,
    height,
    bytes: List.filled_by(width * height * 3, i => pixel[i % 3]),
    opening: Window { left: 0, top: 0, right: width, bottom: height },
  }
}

// Masks off all but a window, so that no later stroke or fill puts ink outside it.
pub fn Canvas.mask(edit self, opening: Window) {
  require 0 <= opening.left <= opening.right <= @width,
    0 <= opening.top <= opening.bottom <= @height

  @opening = opening
}

pub fn Canvas.ppm(self) -> List<u8> { concat(["P6\n{@width} {@height}\n255\n", @bytes]) }

pub fn Canvas.pixel(self, x: Int, y: Int) -> Color {
  require 0 <= x < @width, 0 <= y < @height

  at = (y * @width + x) * 3
  Color { red: @bytes[at], green: @bytes[at + 1], blue: @bytes[at + 2] }
}

pub fn Canvas.blend(edit self, x: Int, y: Int, ink: Color, opacity: F64) {
  require 0 <= x < @width, 0 <= y < @height

  if opacity <= 0.0 { return }
  mixed = @pixel(x, y).mix(ink, min(opacity, 1.0))
  at = (y * @width + x) * 3
  @bytes[at] = mixed.red
  @bytes[at + 1] = mixed.green
  @bytes[at + 2] = mixed.blue
}

fn Canvas.window_around(self, points: [Point], margin: F64) -> Window {
  first = points.first() else return Window { left: 0, top: 0, right: 0, bottom: 0 }
  var low = first, high = first
  for p in points {
    low = low.min(p)
    high = high.max(p)
  }

  Window {
    left: (low.x - margin).floor().to_int_clamped(@opening.left, @opening.right),
    top: (low.y - margin).floor().to_int_clamped(@opening.top, @opening.bottom),
    right: (high.x + margin).ceil().to_int_clamped(@opening.left, @opening.right),
    bottom: (high.y + margin).ceil().to_int_clamped(@opening.top, @opening.bottom),
  }
}

// Draws each run of a shape as a line. A pixel is inked once, however many lines meet on it.
pub fn Canvas.stroke(edit self, shape: Outline, pen: Pen) {
  margin = pen.thick / 2.0 + 0.5
  whole = @window_around(shape.flat_map(run => copy run), margin)
  stride = whole.right - whole.left
  var coverage = List.filled(stride * (whole.bottom - whole.top), 0.0)
  for run in shape {
    for i in 1..run.size {
      (from, to) = (run[i - 1], run[i])
      half_width = pen.width_along(to - from) / 2.0
      part = @window_around([from, to], margin)
      for y in part.top..part.bottom {
        for x in part.left..part.right {
          gap = distance_to_segment(point(F64(x) + 0.5, F64(y) + 0.5), from, to)
          edit covered = coverage[(y - whole.top) * stride + x - whole.left]
          covered = max(covered, min(gap + half_width, 0.5) - max(gap - half_width, -0.5))
        }
      }
    }
  }

  for i, covered in coverage {
    @blend(whole.left + i % stride, whole.top + i / stride, pen.color, covered * pen.opacity)
  }
}

fn distance_to_segment(p: Point, from: Point, to: Point) -> F64 {
  along = to - from
  if along.length_squared() == 0.0 { return (p - from).length() }
  t = ((p - from).dot(along) / along.length_squared()).clamp(0.0, 1.0)
  (p - from - along * t).length()
}

pub fn Canvas.fill(edit self, shape: Outline, ink: Color, opacity: F64 = 1.0) {
  @shade(shape, ink, _ => opacity)
}

// Fills a shape by the even-odd rule, with an opacity that depends on the place, as in hatching.
pub fn Canvas.shade(edit self, shape: Outline, ink: Color, opacity_at: fn(Point) -> F64) {
  whole = @window_around(shape.flat_map(run => copy run), 0.0)
  for y in whole.top..whole.bottom {
    var coverage = List.filled(whole.right - whole.left, 0.0)
    for scanline in 0..scanlines_per_pixel {
      edges = crossings(shape, F64(y) + (F64(scanline) + 0.5) / F64(scanlines_per_pixel))
      for span in edges.chunks(2) {
        first = span[0].floor().to_int_clamped(whole.left, whole.right)
        for x in first..span[1].ceil().to_int_clamped(whole.left, whole.right) {
          coverage[x - whole.left] += min(span[1], F64(x + 1)) - max(span[0], F64(x))
        }
      }
    }

    for i, covered in coverage {
      if covered <= 0.0 { continue }
      x = whole.left + i
      opacity = opacity_at(point(F64(x) + 0.5, F64(y) + 0.5))
      @blend(x, y, ink, opacity * covered / F64(scanlines_per_pixel))
    }
  }
}

// Where a horizontal line crosses the shape's edges, from left to right. Each run counts as closed.
fn crossings(shape: Outline, y: F64) -> List<F64> {
  var found = List<F64>()
  for run in shape {
    for i, from in run {
      to = run[(i + 1) % run.size]
      if (from.y <= y) != (to.y <= y) {
        found.push(from.x + (to.x - from.x) * (y - from.y) / (to.y - from.y))
      }
    }
  }

  found.sort_by(x => x)
  found
}
