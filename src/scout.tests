import ./outline { Point, point }

test "a steady walk is followed exactly, from its first step" {
  step = each(0..20)
  expect steadied(step, at => 5000 + 37 * at) == (5000 + 37 * step) * 21
}

fn Paths.point(self, kind: Kind, step: Int) -> Point {
  (x, y) = @center(kind, step)
  point(F64(x), F64(y)) / F64(grain)
}

test "all through a story, the view stays on each kind's elder, and never jerks" {
  set_time_limit(120s)
  var watcher = Scout(1960), tale = Story(1960)
  expect Kind.all.all(kind => watcher.finds(kind))
  paths = watcher.watch(story.last_step)
  elders = Kind.all.map(kind => tale.elder_of(kind) else panic("every kind lives in this sea"))
  for step in 0..=story.last_step {
    tale.advance_to(step)
    for kind in Kind.all {
      (hull, center) = (tale.plain.boats.hulls[elders[Int(kind)]], paths.point(kind, step))
      expect hull.kind == kind and (hull.at.point() - center).length() < 2.0
      if not (0 < step < story.last_step) { continue }

      // The view's speed changes by under a pixel a step, even at a zoom of 8.
      jerk = paths.point(kind, step + 1) + paths.point(kind, step - 1) - center * 2.0
      expect jerk.length() < 0.125
    }
  }
}
