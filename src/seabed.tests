fn count_bodies(is_part: fn(Int) -> Bool) -> Int {
  var left = List.filled_by(field.area, cell => is_part(cell)), count = 0
  while left.has(true) {
    for cell, is_taken in largest_body(left) {
      if is_taken { left[cell] = false }
    }

    count += 1
  }

  count
}

test "a seed always gives the same sea, and another seed gives another" {
  set_time_limit(120s)
  expect invent(7) == invent(7)
  expect invent(7).depths != invent(8).depths
}

test "a sea is one body of water, with islands, harbors and deeps, and fits on the plain" {
  set_time_limit(120s)
  sea = invent(each(1960, 0, Int.min_value()))
  expect count_bodies(cell => sea.depths[cell] > 0) == 1
  expect count_bodies(cell => sea.depths[cell] == 0) >= 3
  expect sea.harbors.size >= 2
  expect sea.harbors.all(harbor => sea.depths[field.cell_at(harbor)] == harbor_depth)
  expect sea.depths.count(depth => depth > 0) > field.area / 2
  expect sea.depths.count(depth => depth >= 900) > field.area / 20
  for x in 0..field.width {
    expect sea.depth(x, 5) == 0 and sea.depth(x, field.height - 5) == 0
  }

  for y in 0..field.height {
    expect sea.depth(5, y) == 0 and sea.depth(field.width - 5, y) == 0
  }
}
