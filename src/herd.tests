import math { tau }
import /test/inspection { StayWatch }
import ./boat { Dodge }
import ./outline { point }
import ./seabed { Seabed }
import ./test_seas {
  blind_creeks, bowl, distance_from_middle, hollows, hourglasses, middle, middle_of_hollow,
  middle_of_tile, plain_of, round_sea, tile_count, tile_of, two_pools,
}

test "each basin gets a herd, though there's no way between them" {
  var plain = plain_of(round_sea(r => if r < 70.0 or 90.0 < r < 150.0 { 500.0 } else { 0.0 }))
  herds = gather_herds(edit plain, Pasture(plain.boats.seabed, :launch))
  radii = herds.map(herd => distance_from_middle(herd.members[0].boat.place(plain)))
  expect radii.any(radius => radius < 70.0) and radii.any(radius => radius > 90.0)
}

test "a sea that's too shallow for a kind has none of it" {
  var plain = plain_of(round_sea(radius => 200.0 - radius))
  expect gather_herds(edit plain, Pasture(plain.boats.seabed, :seiner)).is_empty()
}

test "the young stay in file behind their elder, all the way around" {
  var plain = plain_of(bowl())
  pasture = Pasture(plain.boats.seabed, :seiner)
  var herds = gather_herds(edit plain, pasture)
  edit herd = herds[0]
  expect herd.members.size == 4
  for _ in 0..2000 {
    herd.advance(edit plain, pasture)
    for rank in 1..4 {
      follower = herd.members[rank].boat
      to_leader = herd.members[rank - 1].boat.place(plain) - follower.place(plain)
      expect to_leader.length() < 45.0 and to_leader.dot(follower.heading) > 0.0
    }
  }

  expect herd.trail.size > 870
}

// A herd of skiffs that has cropped an islet bare, in a sea whose outer shore is untouched.
fn herd_on_islet(edit plain: Plain, pasture: Pasture) -> Herd {
  var herd = gather_herd(edit plain, pasture, middle + point(38, 0), 3) else panic("there's room")
  for _ in 0..1500 { herd.advance(edit plain, pasture) }
  expect herd.is_hungry()
  herd
}

fn ring() -> Seabed {
  round_sea(radius => if 30.0 < radius < 120.0 { 500.0 } else { 0.0 })
}

test "a hungry herd crosses together to fresh grazing" {
  var plain = plain_of(ring())
  pasture = Pasture(plain.boats.seabed, :skiff)
  var herd = herd_on_islet(edit plain, pasture)
  herd.seek_fresh_crust(plain, pasture, [])
  for _ in 0..300 { herd.advance(edit plain, pasture) }
  expect herd.members.all(member => distance_from_middle(member.boat.place(plain)) > 100.0)
}

test "it stays where it is if rivals have claimed the rest" {
  var plain = plain_of(ring())
  pasture = Pasture(plain.boats.seabed, :skiff)
  var herd = herd_on_islet(edit plain, pasture)
  herd.seek_fresh_crust(plain, pasture, [middle])
  for _ in 0..300 { herd.advance(edit plain, pasture) }
  expect herd.members.all(member => distance_from_middle(member.boat.place(plain)) < 70.0)
}

// Two skiffs on the east side of the bowl, with the elder in front.
fn pair(edit plain: Plain, pasture: Pasture) -> Herd {
  gather_herd(edit plain, pasture, middle + point(188, 0), 2) else panic("there's room")
}

test "a follower stands aside for an elder that has doubled back" {
  var plain = plain_of(bowl())
  pasture = Pasture(plain.boats.seabed, :skiff)
  var herd = pair(edit plain, pasture)
  at = herd.members[1].boat.place(plain)
  expect herd.follow(1, plain, pasture).bite == followers_bite

  herd.members[0].boat.heading = -herd.members[0].boat.heading
  expect herd.follow(1, plain, pasture).toward.dot(pasture.seaward(at)) > 0.9
}

test "a follower backs away from an elder that's getting nowhere, and not from one that's moving" {
  var plain = plain_of(bowl())
  pasture = Pasture(plain.boats.seabed, :skiff)
  var herd = pair(edit plain, pasture)
  to_elder = herd.members[0].boat.place(plain) - herd.members[1].boat.place(plain)

  // The elder means to walk each time, but isn't moved.
  edit elder = herd.members[0].boat
  for _ in 0..60 { elder.count_try(elder.place(plain), :skiff, 0.9) }
  expect herd.follow(1, plain, pasture).toward.dot(to_elder.normalize_or_zero()) < -0.99

  for _ in 0..200 { herd.advance(edit plain, pasture) }
  expect not herd.is_elder_stalled() and herd.follow(1, plain, pasture).bite == followers_bite
}

test "a dodge outranks backing out, and departing outranks a dodge" {
  is_departing = each(false, true)
  var plain = plain_of(bowl())
  pasture = Pasture(plain.boats.seabed, :skiff)
  var herd = pair(edit plain, pasture)
  start = herd.members[1].boat.place(plain)
  herd.members[0].boat.spacings_tried = 2.0
  herd.members[1].boat.dodge = Dodge { toward: point(-1, 0), steps_left: 30 }
  if is_departing {
    plain.departures.join(1, haunt.Exit { from: start, distance: 51.0, least_distance: 51.0 })
  }

  herd.rest = 0
  for _ in 0..20 { herd.advance(edit plain, pasture) }
  follower = herd.members[1].boat
  expect if is_departing { follower.dodge is none } else { follower.heading.x < -0.99 }
}

test "a follower that's ahead of a stalled elder is driven along, and not just aside" {
  var plain = plain_of(bowl())
  pasture = Pasture(plain.boats.seabed, :skiff)
  herd = pair(edit plain, pasture)
  course = herd.members[0].boat.grazing_course(plain, pasture)
  abeam = (course.perpendicular() + course * 0.1).normalize_or_zero()
  expect herd.back_out(abeam, plain, pasture).toward.dot(course) > 0.7
}

test "a follower that has strayed through a neck comes back through it" {
  var plain = plain_of(two_pools())
  pasture = Pasture(plain.boats.seabed, :skiff)
  var herd = pair(edit plain, pasture)
  expect plain.boats.launch(Hull { kind: :skiff, at: fleet.spot_near(middle - point(15, 0)) })
  herd.members[1].boat.index = 2
  herd.trail = List.filled(100, Footstep { at: middle + point(15, 0) })
  for _ in 0..60 {
    wish = herd.follow(1, plain, pasture)
    herd.members[1].boat.walk(edit plain, pasture, wish)
  }

  expect herd.members[1].boat.place(plain).x > middle.x + 5.0
}

test "a follower that has lost the trail beyond a shoal rejoins its herd" {
  var plain = plain_of(round_sea(r => if r < 150.0 or 160.0 < r < 250.0 { 500.0 } else { 0.0 }))
  pasture = Pasture(plain.boats.seabed, :skiff)
  var herd = gather_herd(edit plain, pasture, middle + point(142, 0), 2) else panic("there's room")

  // Its part of the trail now lies on the far side of a bank.
  herd.trail = List.filled(100, Footstep { at: middle + point(200, 0) }) + herd.trail
  for _ in 0..600 { herd.advance(edit plain, pasture) }
  gap = herd.members[0].boat.place(plain) - herd.members[1].boat.place(plain)
  expect herd.members[1].footstep > 100 and gap.length() < 30.0
}

// Has another herd graze the ring's outer shore, starting from a place on it.
fn graze_outer_shore(edit plain: Plain, pasture: Pasture, from: Point, steps: Int) {
  var other = gather_herd(edit plain, pasture, from, 3) else panic("there's room")
  for _ in 0..steps { other.advance(edit plain, pasture) }
}

test "a hungry herd makes for the start of a stretch of fresh crust, wherever it's nearest" {
  var plain = plain_of(ring())
  pasture = Pasture(plain.boats.seabed, :skiff)
  var herd = herd_on_islet(edit plain, pasture)
  graze_outer_shore(edit plain, pasture, middle + point(each(-112.0, 112.0), 0), 400)
  herd.seek_fresh_crust(plain, pasture, [])

  left_off = plain.boats.hulls[3].at.point()
  expect (herd.claimed_ground(plain) - left_off).length() < 15.0
}

test "it gives up a journey to crust that others have cropped in the meantime" {
  var plain = plain_of(ring())
  pasture = Pasture(plain.boats.seabed, :skiff)
  var herd = herd_on_islet(edit plain, pasture)
  herd.seek_fresh_crust(plain, pasture, [])
  herd.advance(edit plain, pasture)
  expect not herd.route.is_empty()

  graze_outer_shore(edit plain, pasture, middle + point(112, 0), 1200)
  herd.advance(edit plain, pasture)
  expect herd.route.is_empty()
}

fn herd_near(edit plain: Plain, pasture: Pasture, grazing: [Int], place: Point) -> Herd {
  home = grazing.min_by(cell => (field.center(cell) - place).length()) else panic("there's grazing")
  gather_herd(edit plain, pasture, field.center(home), 3) else panic("there's room")
}

test "herds that meet in a neck of any width get past each other" {
  set_time_limit(120s)
  kind = each(Kind.all)

  // The necks run from too narrow for two boats to wide enough.
  var plain = plain_of(hourglasses(F64(4 * fleet.berth(kind)), 0.4)), herds = List<Herd>()
  pasture = Pasture(plain.boats.seabed, kind)
  grazing = pasture.grazing()
  for number in 0..tile_count {
    for side in [-1.0, 1.0] {
      place = middle_of_tile(number) + point(-40, 40) * side
      herds.push(herd_near(edit plain, pasture, grazing, place))
    }
  }

  // Shuffling about at the neck won't do, so each boat has to come to the far end of a pool too.
  var stays = StayWatch(), each_step = StayWatch(), got_away = Set<Int>()
  each_step.look(plain.boats.hulls, 0)
  for step in 1..=2000 {
    for edit herd in herds { herd.advance(edit plain, pasture) }
    each_step.look(plain.boats.hulls, step)
    if step % 10 == 0 { stays.look(plain.boats.hulls, step) }
    for index, hull in plain.boats.hulls {
      at = hull.at.point()
      from_neck = at.x - middle_of_tile(tile_of(field.cell_at(at))).x
      if step > 700 and from_neck.abs() > 90.0 { got_away.add(index) }
    }
  }

  // The inspection of a sea looks at every tenth step, so it can time a stay as longer or shorter.
  expect each_step.longest_stay <= 700 and stays.longest_stay <= 700
  expect got_away.size == plain.boats.hulls.size
}

test "an elder with a bank between it and its goal goes back to grazing" {
  var plain = plain_of(two_pools())
  pasture = Pasture(plain.boats.seabed, :skiff)
  var herd = gather_herd(edit plain, pasture, middle + point(12, 30), 1) else panic("there's room")
  herd.route = [middle + point(-12, 30)]
  for _ in 0..700 { herd.advance(edit plain, pasture) }
  expect herd.steps_grazed > 0
}

test "every journey ends, wherever its goal is" {
  set_time_limit(120s)
  kind = each(Kind.all)
  var plain = plain_of(hourglasses(10.0, 3.0)), herds = List<Herd>()
  pasture = Pasture(plain.boats.seabed, kind)
  grazing = pasture.grazing()

  // Some goals are in the herd's own pool, some beyond its neck, and some on land.
  for number in 0..tile_count {
    home = middle_of_tile(number) - point(90, 0)
    var herd = herd_near(edit plain, pasture, grazing, home)
    herd.route = [home + point(F64(number * 5 % 8) * 30.0, F64(number % 3 - 1) * 65.0)]
    herds.push(herd)
  }

  for _ in 0..1500 {
    for edit herd in herds { herd.advance(edit plain, pasture) }
  }

  expect herds.all(herd => herd.steps_grazed > 0)
}

test "a herd of any kind and size is content on fresh crust, and hungry on its second lap" {
  set_time_limit(120s)
  kind = each(Kind.all)
  sea = round_sea(radius => if radius < 150.0 { 1000.0 } else { 0.0 })
  pasture = Pasture(sea, kind)
  radius = F64(147 - fleet.berth(kind))
  lap = (tau * radius / (0.9 * kind.pace)).to_int_clamped()
  for size in 1..=kind.herd_size {
    var plain = plain_of(sea)
    var herd =
      gather_herd(edit plain, pasture, middle + point(radius, 0), size) else panic("there's room")

    for _ in 0..lap * 3 / 4 {
      herd.advance(edit plain, pasture)
      expect not herd.is_hungry()
    }

    for _ in 0..lap * 3 / 4 { herd.advance(edit plain, pasture) }
    expect herd.is_hungry()
  }
}

// Lets herds graze, and returns the most steps that any boat has stayed in one place.
fn longest_stay(edit herds: [Herd], edit plain: Plain, pasture: Pasture, steps: Int) -> Int {
  var stays = StayWatch()
  for step in 0..=steps {
    if step % 10 == 0 { stays.look(plain.boats.hulls, step) }
    for edit herd in herds { herd.advance(edit plain, pasture) }
  }

  stays.longest_stay
}

test "a herd of any kind and size moves on from a bay, however small it is and its mouth" {
  set_time_limit(120s)
  kind = each(Kind.all)

  // The bays run from too small to turn in to a ring of two berths' widths. Their mouths run from
  // just wide enough for one boat to wide enough for two.
  berth = F64(fleet.berth(kind))
  sea = hollows(
    number => berth * (2.0 + 0.2 * F64(number / 4)) + 3.0,
    number => berth * (2.0 + 0.65 * F64(number % 4)) + 5.0,
  )

  pasture = Pasture(sea, kind)
  var plain = plain_of(sea), herds = List<Herd>()
  for number in 0..tile_count {
    home = middle_of_hollow(number) - point(berth * (1.0 + 0.2 * F64(number / 4)), 0)
    size = 1 + (number + number / 4) % kind.herd_size
    herds.push(gather_herd(edit plain, pasture, home, size) else panic("there's room"))
  }

  expect longest_stay(edit herds, edit plain, pasture, 1500) <= 700
}

test "a hollow with no way out has a herd only if there's room to roam in it" {
  set_time_limit(120s)
  kind = each(Kind.all)
  berth = F64(fleet.berth(kind))
  sea = hollows(number => berth * (2.0 + 0.08 * F64(number)) + 6.0, _ => 0.0)
  pasture = Pasture(sea, kind)
  var plain = plain_of(sea)
  var herds = gather_herds(edit plain, pasture)
  homes = herds.map(herd => herd.members[0].boat.place(plain))
  for number in 16..tile_count {
    expect homes.any(home => (home - middle_of_hollow(number)).length() < 3.0 * berth + 6.0)
  }

  expect longest_stay(edit herds, edit plain, pasture, 800) <= 700
}

test "no boat is trapped in a blind creek by one that wants to leave that way" {
  set_time_limit(120s)
  kind = each(Kind.skiff, Kind.launch, Kind.seiner)
  berth = F64(fleet.berth(kind))
  sea = blind_creeks(3.3 * berth + 6.0, 2.0 * berth + 5.0, number => berth + 48.0 + F64(number))
  pasture = Pasture(sea, kind)
  var plain = plain_of(sea), herds = List<Herd>()
  grazing = pasture.grazing()
  for number in 0..tile_count {
    herds.push(herd_near(edit plain, pasture, grazing, middle_of_hollow(number)))
  }

  expect longest_stay(edit herds, edit plain, pasture, 2000) <= 700
}
