expect step_of_frame(1, 300) == 0 and step_of_frame(300, 300) == last_step
expect step_of_frame(1, 1) == last_step

test "time never runs backward, and only the last frame shows the end" (a: u32, more: u32) {
  (number, count) = (Int(a) + 1, Int(a) + Int(more) + 2)
  expect step_of_frame(number, count) <= step_of_frame(number + 1, count)
  expect step_of_frame(number, count) < last_step
}

test "the story opens on unmarked salt, with every kind of boat, and soon all have set out" {
  set_time_limit(120s)
  var tale = Story(1960)
  before = tale.sightings()
  expect tale.plain.crust.patches.all(patch => patch == crust.Patch {})
  expect before.size == tale.plain.boats.hulls.size
  expect Kind.all.all(kind => before.any(boat => boat.hull.kind == kind))

  tale.advance_to(200)
  for i, boat in tale.sightings() { expect boat.hull.at != before[i].hull.at }
}
