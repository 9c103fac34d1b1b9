import /test/inspection { edge_of, is_furrow }
import ./field
import ./test_seas { plain_of, wheel }

expect step_of_frame(1, 300) == 0 and step_of_frame(300, 300) == last_step
expect step_of_frame(1, 1) == last_step

test "time never runs backward, and only the last frame shows the end" (a: u32, more: u32) {
  (number, count) = (Int(a) + 1, Int(a) + Int(more) + 2)
  expect step_of_frame(number, count) <= step_of_frame(number + 1, count)
  expect step_of_frame(number, count) < last_step
}

test "time passes in every part of a sequence, and never leaps" {
  count = each(3, 20, 300, 1200)
  usual = F64(last_step) / F64(count - 1)
  for number in 1..count {
    passed = F64(step_of_frame(number + 1, count) - step_of_frame(number, count))
    expect usual / 4.0 <= passed <= usual * 2.0
  }
}

test "the story opens on unmarked salt, with every kind of boat, and soon all have set out" {
  set_time_limit(120s)
  var tale = Story(1960)
  before = tale.sightings()
  expect tale.plain.crust.patches.all(patch => patch == crust.Patch {})
  expect before.size == tale.plain.boats.hulls.size

  // Each hull is walked by just one member of one herd, so it takes just one stride in a step.
  walkers = tale.herds.flat_map(group => group.members.map(member => member.boat))
  expect walkers.map(walker => walker.index).sorted() == List.filled_by(before.size, i => i)
  expect walkers.all(walker => before[walker.index].heading == walker.heading)
  expect Kind.all.all(kind => before.any(boat => boat.hull.kind == kind))

  tale.advance_to(200)
  expect tale.plain.boats.hulls.all(hull => before.all(boat => boat.hull != hull))
}

test "a film follows the elder of a kind's largest herd, if the kind has any" {
  set_time_limit(120s)
  var tale = Story(1960)
  elders = Kind.all.map(kind => tale.elder_of(kind))
  tale.advance_to(300)
  for kind in Kind.all {
    herds = tale.herds.filter(group => group.kind == kind).sorted_by(group => -group.members.size)
    expect tale.elder_of(kind) == herds[0].members[0].boat.index == elders[Int(kind)]
  }

  tale.herds.retain(group => group.kind != :mother_ship)
  expect tale.elder_of(:mother_ship) is none
}

fn tread(edit is_trodden: [Bool], hull: fleet.Hull) {
  (at, reach) = (hull.at.point(), hull.kind.reach)
  (column, row) = (at.x.to_int_clamped(), at.y.to_int_clamped())
  for y in row - reach..=row + reach {
    for x in column - reach..=column + reach {
      if (x - column) * (x - column) + (y - row) * (y - row) <= reach * reach {
        is_trodden[field.index(x, y)] = true
      }
    }
  }
}

// This watches the plain itself, so it doesn't matter which function moves a boat or marks the
// salt.
test "all through the story, boats go a stride at a time, and the salt changes only under them" {
  set_time_limit(120s)
  var tale = Story(1960)
  while tale.step < last_step {
    patches = copy tale.plain.crust.patches
    var is_trodden = List.filled(field.area, false)
    for _ in 0..100 {
      hulls = copy tale.plain.boats.hulls
      tale.advance_to(tale.step + 1)
      for i, hull in tale.plain.boats.hulls {
        expect (hull.at.point() - hulls[i].at.point()).length() <= 1.0
        tread(edit is_trodden, hull)
      }
    }

    expect tale.plain.crust.patches != patches
    expect every cell, patch in tale.plain.crust.patches {
      is_trodden[cell] or patch == patches[cell]
    }
  }
}

test "the inspection finds a chart unfinished when it is" {
  set_time_limit(120s)
  var tale = Story(1960)
  findings = inspection.watch(edit tale, 300)
  expect findings.contours.all(share => 50 < share < 700)
  expect findings.shore < 700 and findings.widest_shore_gap > 50
}

test "the inspection finds a jam that has since cleared, though the boat kept shuffling" {
  skiff_at = [100.0, 108.0, 111.0].map(x => [
    fleet.Hull { kind: :skiff, at: fleet.spot_near(outline.point(x, 100)) },
  ])

  var stays = inspection.StayWatch()
  for step in 0..=700 { stays.look(skiff_at[step % 2], step) }
  for step in 701..900 { stays.look(skiff_at[step % 2 * 2], step) }
  expect stays.longest_jam == 700 and stays.longest_stay == 899
}

test "the inspection finds a boat that circles a place, if it keeps within a berth's width of it" {
  (radius, is_found) = each((2.0, true), (9.9, true), (10.5, false))
  var stays = inspection.StayWatch()
  for step in 0..=800 {
    at = outline.point(100, 100) + outline.direction(F64(step) * 0.7 / radius) * radius
    stays.look([fleet.Hull { kind: :skiff, at: fleet.spot_near(at) }], step)
  }

  expect if is_found { stays.longest_stay == 800 } else { stays.longest_stay < 50 }
}

// Whether at least `percent` of the items pass a test.
fn mostly<T>(items: [T], percent: Int, passes: fn(T) -> Bool) -> Bool {
  items.size > 0 and items.count(item => passes(item)) * 100 >= items.size * percent
}

// This compares the trails with the seabed's own depths, and asks nothing of the pastures.
test "in the end the trails are depth contours, and show the whole sea" {
  set_time_limit(120s)
  var tale = Story(each(1960, 1, -77))
  findings = inspection.watch(edit tale, last_step)
  expect findings.contours.all(share => share >= 950)
  expect findings.on_contour >= 950
  expect findings.longest_jam <= 600
  expect findings.widest_shore_gap <= 25

  (depths, patches) = (tale.plain.boats.seabed.depths, tale.plain.crust.patches)
  cells = List.filled_by(field.area, cell => cell)
  expect cells.all(cell => depths[cell] > 0 or patches[cell] == crust.Patch {})

  for kind in Kind.all {
    is_trail = patches.map(patch => is_furrow(patch) and patch.kind == kind)
    trail = cells.filter(cell => is_trail[cell])
    expect mostly(trail, 90, cell => 0 < depths[cell] - kind.draft < 250)

    to_trail = field.distances(cell => is_trail[cell])
    contour = edge_of(cell => depths[cell] > kind.draft)
    expect mostly(contour, 70, cell => to_trail[cell] < F64(kind.reach + 10))
  }

  to_any_trail = field.distances(cell => is_furrow(patches[cell]))
  expect mostly(edge_of(cell => depths[cell] > 0), 99, cell => to_any_trail[cell] < 15.0)
  expect tale.plain.boats.seabed.harbors.all(harbor => to_any_trail[field.cell_at(harbor)] < 15.0)

  shrubs = copy tale.grove.shrubs
  oldest = tale.plain.crust.furrows.first_items(tale.plain.crust.furrows.size / 4)
  expect shrubs.size > 50 and shrubs.all(shrub => oldest.has(shrub.cell))

  // And no jam has brought the herds to a stand.
  before = copy tale.plain.boats.hulls
  tale.advance_to(last_step + 100)
  after = tale.plain.boats.hulls
  walked = List.filled_by(after.size, i => (after[i].at.point() - before[i].at.point()).length())
  expect mostly(walked, 90, distance => distance > 10.0)
}

test "every kind charts a small sea, however much shore it has" {
  set_time_limit(120s)
  (kind, sea) = (each(Kind.all), wheel(each(3, 6)))
  pastures = List.filled(Kind.all.size, Pasture(sea, kind))
  var plain = plain_of(sea)
  var herds = herd.gather_herds(edit plain, pastures[0])
  for _ in 0..last_step { move_herds(edit herds, edit plain, pastures) }

  to_trail = field.distances(cell => is_furrow(plain.crust.patches[cell]))
  contour = inspection.open_contour(sea.depths, kind)
  expect mostly(contour, 98, cell => to_trail[cell] < F64(kind.reach + 10))
}
