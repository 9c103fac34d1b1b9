import ./fleet { Hull }
import ./outline { point }
import ./species { Kind }
import ./test_seas { bowl, distance_from_middle, middle, plain_of, round_sea }

const mouthful = Bite { crop: 40, rust: 40 }

fn launch(edit plain: Plain, kind: Kind, offset: Point) -> Boat {
  expect plain.boats.launch(Hull { kind, at: fleet.spot_near(middle + offset) })
  Boat { index: plain.boats.hulls.size - 1, heading: point(1, 0) }
}

fn graze(edit boat: Boat, edit plain: Plain, pasture: Pasture) {
  wish = Wish { toward: boat.grazing_course(plain, pasture), haste: 1.0, bite: mouthful }
  boat.walk(edit plain, pasture, wish)
}

test "a boat leaves the deeps for the ground that just clears its keel, and circles there" {
  var plain = plain_of(bowl()), boat = launch(edit plain, :seiner, point(20, 0))
  pasture = Pasture(plain.boats.seabed, :seiner)
  for _ in 0..400 { graze(edit boat, edit plain, pasture) }

  // A seiner would have grounded 151.7 cells out, and its berth is 8.
  var quadrants = Set<(Bool, Bool)>()
  for _ in 0..1300 {
    graze(edit boat, edit plain, pasture)
    at = boat.place(plain)
    expect 139.7 < distance_from_middle(at) < 143.7
    quadrants.add((at.x < middle.x, at.y < middle.y))
  }

  expect quadrants.size == 4
}

test "a daring boat grazes farther out than a timid one, but not much" {
  radii = [20.0, 100.0].map(daring => {
    var plain = plain_of(bowl()), boat = launch(edit plain, :seiner, point(138, 0))
    pasture = Pasture(plain.boats.seabed, :seiner)
    for _ in 0..3000 {
      boat.choose_lane(plain, pasture, daring)
      graze(edit boat, edit plain, pasture)
    }

    distance_from_middle(boat.place(plain))
  })

  expect radii[0] > radii[1] + 3.0 and radii[1] > 115.0
}

test "on a flat bed, even a daring boat keeps near its contour" {
  flat = round_sea(radius => if radius < 200.0 { 300.0 } else { 0.0 })
  var plain = plain_of(flat)
  var boat = launch(edit plain, :seiner, point(188, 0))
  pasture = Pasture(plain.boats.seabed, :seiner)
  for _ in 0..2000 {
    boat.choose_lane(plain, pasture, 100.0)
    graze(edit boat, edit plain, pasture)
    expect distance_from_middle(boat.place(plain)) > 170.0
  }
}

test "two boats that meet head on get past each other" {
  var plain = plain_of(bowl())
  var east = launch(edit plain, :skiff, point(-30, 0))
  var west = launch(edit plain, :skiff, point(30, 0))
  pasture = Pasture(plain.boats.seabed, :skiff)
  west.heading = point(-1, 0)
  for _ in 0..200 {
    east.walk(edit plain, pasture, Wish { toward: point(1, 0), haste: 1.0, bite: mouthful })
    west.walk(edit plain, pasture, Wish { toward: point(-1, 0), haste: 1.0, bite: mouthful })
  }

  expect east.place(plain).x > west.place(plain).x
}

test "shying cuts in on giving way, and giving way waits for a dodge to end" {
  var plain = plain_of(bowl())
  _ = launch(edit plain, :skiff, point(11, 0))
  boat = launch(edit plain, :skiff, point(0, 0))
  pasture = Pasture(plain.boats.seabed, :skiff)
  wish = Wish { toward: point(0, 1), haste: 1.0, bite: mouthful }
  dodge = Dodge { toward: point(0, -1), steps_left: 100 }

  var held_up = Boat { ..boat, milestone: middle, spacings_tried: 3.0, dodge }
  held_up.walk(edit plain, pasture, wish)
  expect held_up.dodge == Dodge { ..dodge, steps_left: 99 }

  held_up.dodge = Dodge { ..dodge, steps_left: 1 }
  held_up.walk(edit plain, pasture, wish)
  expect held_up.dodge is some(giving_way) and giving_way.toward.x < -0.99

  var at_standstill = Boat { ..boat, steps_frustrated: steps_before_shying, dodge }
  at_standstill.walk(edit plain, pasture, wish)
  expect at_standstill.dodge is some(shying) and shying.steps_left <= 45
}
