import ./test_seas { bowl, distance_from_middle, middle, round_sea, two_pools }

test "each kind's grazing is a berth away from the line where its keel would touch" {
  kind = each(Kind.skiff, Kind.mother_ship)
  grazing = Pasture(bowl(), kind).grazing()
  aground = 200.0 - F64(kind.draft) / 6.0
  expect grazing.size > 20
  for cell in grazing {
    expect 0.0 < aground - distance_from_middle(field.center(cell)) - F64(fleet.berth(kind)) < 5.0
  }
}

test "in a bowl, seaward is toward the middle" {
  expect Pasture(bowl(), :skiff).seaward(middle + point(180, 0)).x < -0.99
}

test "a channel has no grazing unless two boats can pass in it" {
  moat = round_sea(radius => if 100.0 < radius < 132.0 { 500.0 } else { 0.0 })
  expect not Pasture(moat, :skiff).grazing().is_empty()
  expect Pasture(moat, :seiner).grazing().is_empty()
}

test "a narrow neck is passable, though it's not clear, and a bank is neither" {
  pasture = Pasture(two_pools(), :skiff)
  (west, east, south) = (middle - point(15, 0), middle + point(15, 0), point(0, 50))
  expect pasture.is_passable(west, east) and not pasture.is_clear(west, east)
  expect not pasture.is_passable(west + south, east + south)
}

test "a survey stops at its range, and doesn't cross land" {
  pasture = Pasture(round_sea(r => if r < 60.0 or 70.0 < r < 200.0 { 500.0 } else { 0.0 }), :skiff)
  farthest = [30, 900].map(range => {
    cells = pasture.survey(middle, range).cells
    cells.map(cell => distance_from_middle(field.center(cell)).to_int_clamped()).max() else 0
  })

  expect 28 <= farthest[0] <= 32 and 51 <= farthest[1] <= 55
}
