// Sets lines of text in the engraver's alphabet.
import ./canvas { Canvas, Color, Pen }
import ./glyphs
import ./outline { Outline, Point, point }

// `size` is the height of a capital, and `tracking` the extra space after a letter, in pixels.
pub data Style { color: Color, size: F64, is_italic: Bool = false, tracking: F64 = 0.0 }

const capital_height = 14.0
const letter_gap = 1.1
const italic_slant = 0.22

// The strokes of a line whose baseline begins at the origin, and the line's width.
fn set(text: Str, style: Style) -> (Outline, F64) {
  scale = style.size / capital_height
  slant = if style.is_italic { italic_slant } else { 0.0 }
  var line = Outline(), left = 0.0
  for letter in text.chars {
    glyph = outline.parse(glyphs.strokes(letter) else panic("the alphabet has every letter in use"))
    line.append(outline.moved(glyph, p => point(left + (p.x + p.y * slant) * scale, -p.y * scale)))
    left += (advance(glyph) + letter_gap) * scale + style.tracking
  }

  (line, max(left - letter_gap * scale - style.tracking, 0.0))
}

fn advance(glyph: Outline) -> F64 {
  xs = glyph.flat_map(run => run.map(p => p.x)).sorted_by(x => x)
  xs[0] + xs[xs.size - 1]
}

pub fn can_set(text: Str) -> Bool { text.chars.all(letter => glyphs.strokes(letter) is not none) }

pub fn width_of(text: Str, style: Style) -> F64 { set(text, style).1 }

// Writes a line, with the middle of its baseline at a point.
pub fn write(edit sheet: Canvas, text: Str, middle: Point, style: Style) {
  (line, width) = set(text, style)

  // Hairlines along the baseline are crispest in the middle of a row of pixels.
  origin = point((middle.x - width / 2.0).round(), middle.y.floor() + 0.5)
  pen = Pen { color: style.color, thick: 0.3 + style.size * 0.115, thin: 0.5 + style.size * 0.02 }
  sheet.stroke(outline.moved(line, p => p + origin), pen)
}

const plain = Style { color: canvas.color(0), size: 14.0 }

expect set("II", plain).1 == 9.1
expect set("II", Style { ..plain, size: 28.0, tracking: 3.0 }).1.is_near(21.2, 1e-9)
expect set("", plain) == (Outline(), 0.0)

test "every letter, digit and mark stays within its line" {
  for code in 0..128 {
    if not (u8(code).is_letter() or u8(code).is_digit() or ".,:-'()".has(u8(code))) { continue }
    (line, width) = set("{Char(u8(code))}", plain)
    expect line.all(run => run.all(p => 0.0 <= p.x <= width + 1e-9 and -15.0 < p.y < 5.0))
  }
}

test "an apostrophe is a raised comma, and the parentheses mirror each other" {
  (comma, apostrophe) = (set(",", plain).0[0], set("'", plain).0[0])
  expect every i, p in comma { (p - point(0, 13.3) - apostrophe[i]).length() < 1e-9 }

  ((opening, width), (closing, _)) = (set("(", plain), set(")", plain))
  expect opening[0][0].x > width / 2.0
  expect every i, p in opening[0] { (point(width - p.x, p.y) - closing[0][i]).length() < 1e-9 }
}
