// Deep water, but for one cell at (100, 100) that's exactly as deep as a skiff's keel.
fn one_rock() -> Fleet {
  rock = field.index(100, 100)
  Fleet(Seabed { depths: List.filled_by(field.area, cell => if cell == rock { 20 } else { 1000 }) })
}

fn skiff(x: i32, y: i32) -> Hull { Hull { kind: :skiff, at: Spot { x, y } } }

test "a boat comes right up to a rock, and no further" {
  var fleet = one_rock()
  expect fleet.launch(skiff(94 * unit, 100 * unit))
  expect not fleet.step(0, Spot { x: 95 * unit, y: 100 * unit })
  expect fleet.step(0, Spot { x: 95 * unit - 1, y: 100 * unit })
}

test "a boat can't leap, stand on a rock or leave the plain" {
  var fleet = one_rock()
  expect not fleet.launch(skiff(100 * unit, 100 * unit))
  expect fleet.launch(skiff(5 * unit, 50 * unit))
  expect not fleet.step(0, Spot { x: 6 * unit + 1, y: 50 * unit })
  expect not fleet.step(0, Spot { x: 5 * unit - 1, y: 50 * unit })
}

test "berths may not even touch" {
  var fleet = one_rock()
  expect fleet.launch(Hull { kind: :mother_ship, at: spot_near(point(200, 200)) })
  expect not fleet.launch(skiff(220 * unit, 200 * unit))
  expect fleet.launch(skiff(220 * unit + 1, 200 * unit))
  expect not fleet.step(0, Spot { x: 200 * unit + 1, y: 200 * unit })
  expect fleet.step(0, Spot { x: 199 * unit, y: 200 * unit })
}

expect spot_near(point(1.5, -2)).point() == point(1.5, -2)
