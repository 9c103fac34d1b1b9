// Shapes as runs of points, and a short notation for writing them by hand.
import math { tau }
import vectors

pub type Point = vectors.Vec2<F64>
pub type Outline = List<List<Point>>

const pieces_per_curve = 8

pub fn point(x: F64, y: F64) -> Point { vectors.vec2(x, y) }

// The unit vector at an angle, which turns clockwise since y runs down the page.
pub fn direction(angle: F64) -> Point { point(angle.cos(), angle.sin()) }

// Reads runs such as "0,0 4,0; 0,0 ~0,4 4,4". A point after a tilde pulls the line into a curve,
// which passes midway between two such points. Only the program's own drawings are read this way.
pub fn parse(notation: Str) -> Outline {
  notation.split(';').filter(run => not run.is_blank()).map(run => parse_run(run))
}

fn parse_run(notation: Str) -> List<Point> {
  words = notation.words().list()
  var run = List<Point>()
  for i, word in words {
    here = parse_point(word)
    if not word.starts_with("~") {
      run.push(here)
      continue
    }

    from = run.last() else panic("a run begins on the line")
    next = parse_point(words[i + 1])
    to = if words[i + 1].starts_with("~") { here.mix(next, 0.5) } else { next }
    for piece in 1..=pieces_per_curve {
      t = F64(piece) / F64(pieces_per_curve)
      run.push(from.mix(here, t).mix(here.mix(to, t), t))
    }
  }

  run.dedup()
  run
}

fn parse_point(word: Str) -> Point {
  (x, some(y)) = word.trim_prefix("~").cut(',') else panic("a point has a comma")
  point(x.to_float() else panic("x is a number"), y.to_float() else panic("y is a number"))
}

// Moves every point of a shape.
pub fn moved(shape: Outline, to: fn(Point) -> Point) -> Outline {
  shape.map(run => run.map(p => to(p)))
}

pub fn line(from: Point, to: Point) -> Outline { [[from, to]] }

pub fn rectangle(from: Point, to: Point) -> Outline {
  [[from, point(to.x, from.y), to, point(from.x, to.y), from]]
}

pub fn circle(center: Point, radius: F64) -> Outline {
  [List.filled_by(25, i => center + direction(tau * F64(i) / 24.0) * radius)]
}

expect parse("0,0 4,0; 1,2.5") == [[point(0, 0), point(4, 0)], [point(1, 2.5)]]

test "a curve bends toward its control point, and ends where it's told to" {
  curve = parse("0,0 ~0,4 4,4")[0]
  expect curve.size == 9
  expect curve[4] == point(1, 3)
  expect curve[8] == point(4, 4)
}

expect parse("0,0 ~0,4 ~8,4 8,0")[0].has(point(4, 4))
