// The crust after a seiner has taken some bites in the middle of the cell (100, 100).
fn after_bites(count: Int) -> Crust {
  var boats = Fleet(Seabed { depths: List.filled(field.area, 1000) }), crust = Crust()
  expect boats.launch(Hull {
    kind: :seiner,
    at: fleet.spot_near(field.center(field.index(100, 100))),
  })

  for _ in 0..count { crust.graze(boats, 0, Bite { crop: 100, rust: 50 }) }
  crust
}

test "a bite crops a wide swath, and rusts a narrow line" {
  patches = after_bites(1).patches
  expect patches[field.index(100, 100)] == Patch { cropped: 100, rust: 50, kind: :seiner }
  expect patches[field.index(102, 100)] == Patch { cropped: 45 }
  expect patches[field.index(104, 100)] == Patch {}
}

test "the crust runs out, but rust keeps gathering" {
  expect after_bites(20).patches[field.index(100, 100)]
    == Patch { cropped: thickness, rust: 1000, kind: :seiner }
}

test "a furrow is listed once, when it's deep enough, and the keel's is first" {
  expect after_bites(1).furrows.is_empty()
  furrows = after_bites(40).furrows
  expect furrows.size == 5 and furrows[0] == field.index(100, 100)
}

test "boats that move list their furrows in the order they were cut, and a second pass adds none" {
  var boats = Fleet(Seabed { depths: List.filled(field.area, 1000) }), crust = Crust()
  for y in [200, 100] {
    expect boats.launch(Hull {
      kind: :skiff,
      at: fleet.spot_near(field.center(field.index(50, y))),
    })
  }

  // They take turns, two cells west and then back.
  for x in [49, 48, 49, 50] {
    for index, y in [200, 100] {
      expect boats.step(index, fleet.spot_near(field.center(field.index(x, y))))
      crust.graze(boats, index, Bite { crop: 0, rust: 100 })
    }
  }

  expect crust.furrows == [(49, 200), (49, 100), (48, 200), (48, 100), (50, 200), (50, 100)].map(
    ((x, y)) => field.index(x, y)
  )
}

test "a skiff that nibbles its way across a seiner's furrow doesn't change its color" {
  var boats = Fleet(Seabed { depths: List.filled(field.area, 1000) }), crust = after_bites(20)
  cell = field.index(100, 100)
  expect boats.launch(Hull { kind: :skiff, at: fleet.spot_near(field.center(cell)) })
  crust.graze(boats, 0, Bite { crop: 1, rust: 12 })
  expect crust.patches[cell] == Patch { cropped: thickness, rust: 1012, kind: :seiner }
}
