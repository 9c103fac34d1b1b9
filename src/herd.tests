import random
import ./crust { Crust }
import ./fleet { Fleet }
import ./seabed { Seabed }
import ./test_seas { bowl, distance_from_middle, round_sea }

fn plain_of(sea: Seabed) -> Plain {
  Plain { boats: Fleet(sea), crust: Crust(), rng: random.new(1) }
}

test "each basin gets a herd, though there's no way between them" {
  var plain = plain_of(round_sea(r => if r < 70.0 or 90.0 < r < 150.0 { 500.0 } else { 0.0 }))
  herds = gather_herds(edit plain, Pasture(plain.boats.seabed, :launch))
  radii = herds.map(herd => distance_from_middle(herd.members[0].boat.place(plain)))
  expect radii.any(radius => radius < 70.0) and radii.any(radius => radius > 90.0)
}

test "a sea that's too shallow for a kind has none of it" {
  var plain = plain_of(round_sea(radius => 200.0 - radius))
  expect gather_herds(edit plain, Pasture(plain.boats.seabed, :seiner)).is_empty()
}

test "the young stay in file behind their elder, all the way around" {
  var plain = plain_of(bowl())
  pasture = Pasture(plain.boats.seabed, :seiner)
  var herds = gather_herds(edit plain, pasture)
  edit herd = herds[0]
  expect herd.members.size == 4
  for _ in 0..2000 {
    herd.advance(edit plain, pasture)
    for rank in 1..4 {
      follower = herd.members[rank].boat
      to_leader = herd.members[rank - 1].boat.place(plain) - follower.place(plain)
      expect to_leader.length() < 45.0 and to_leader.dot(follower.heading) > 0.0
    }
  }

  expect herd.trail.size > 870
}
