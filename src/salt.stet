// The bare salt, seen closely. It's the same for every seed, and is fixed to the ground, so that it
// moves with the view.
import parallel
import shading
import ./canvas { Canvas }
import ./field
import ./lens { Lens }
import ./outline { Point, point }
import ./plate

// The crust has dried into slabs, which are about this many cells across.
const slab_size = 11.0

// Replaces the salt of the whole plain with that of a closer view.
pub fn draw_close(edit sheet: Canvas, view: Lens) {
  shadows = parallel.filled_by(field.area, i => {
    (x, y) = plate.pixel_of(i)
    shadow_at(view.ground_at(x, y), view)
  })

  for i, shadow in shadows {
    (x, y) = plate.pixel_of(i)
    sheet.blend(x, y, plate.salt_in(shadow), 1.0)
  }
}

// It has the drifts and specks of the whole plain. As the view closes in, the long cracks give way
// to the seams between slabs.
fn shadow_at(at: Point, view: Lens) -> F64 {
  (drift, closeness) = (plate.drift_at(at), view.detail(1.3, 3.5))
  crack = if closeness < 1.0 {
    (1.0 - closeness) * plate.crack_at(at, drift, view.zoom)
  } else {
    0.0
  }

  seam = if closeness > 0.0 { closeness * seam_at(at, view.zoom) } else { 0.0 }
  0.03 + 0.04 * drift + 0.3 * crack + max((0.36 + 0.4 * drift) * seam, speck_at(at, drift, view))
}

// A speck is a round dot, somewhere in its cell.
fn speck_at(at: Point, drift: F64, view: Lens) -> F64 {
  cell = field.cell_at(at)
  if not plate.has_speck(cell, drift) { return 0.0 }
  closeness = view.detail(1.0, 4.0)
  middle = field.center(cell) + (scatter(cell) - point(0.5, 0.5)) * 0.3 * closeness
  radius = 0.5 + 0.13 * view.zoom
  (0.3 + 0.5 * closeness) * (radius + 0.5 - (at - middle).length() * view.zoom).clamp(0.0, 1.0)
}

// The ink of the hairline between two slabs. Each slab is the ground that's nearest to one site.
fn seam_at(ground: Point, zoom: F64) -> F64 {
  waver = field.noise(ground, 2.5, 1)
  at = (ground + point(0.7, -0.5) * waver) / slab_size + point(2, 2)
  (column, row) = (at.x.to_int_clamped(), at.y.to_int_clamped())
  var nearest = point(9, 9), next = nearest
  for y in row - 1..=row + 1 {
    for x in column - 1..=column + 1 {
      site = point(F64(x), F64(y)) + point(0.1, 0.1) + scatter(field.index(x, y)) * 0.8 - at
      if site.length_squared() < nearest.length_squared() {
        (nearest, next) = (site, nearest)
      } else if site.length_squared() < next.length_squared() {
        next = site
      }
    }
  }

  gap = (next.length_squared() - nearest.length_squared()) / (2.0 * (next - nearest).length())
  max(1.1 + waver * 0.6 - gap * slab_size * zoom, 0.0)
}

// A place in the unit square.
fn scatter(seed: Int) -> Point {
  point(F64(shading.random(-2 * seed - 1)), F64(shading.random(-2 * seed - 2)))
}
