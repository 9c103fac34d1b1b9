// A herd walks in file. The elder picks the way, and the younger boats follow its trail.
import ./boat { Boat, Plain, Wish }
import ./crust { Bite }
import ./field
import ./fleet { Hull }
import ./outline { Point }
import ./pasture { Pasture }
import ./species { Kind }

// `footstep` is the position in the herd's trail that this boat is making for.
pub data Member { boat: Boat, footstep: Int, daring: F64 }

pub type Herd {
  pub readonly kind: Kind,
  pub readonly members: List<Member>,  // The elder is first.
  trail: List<Point>,                  // Where the elder has been, at intervals of about a cell.
  rest: Int,                           // The steps left before it sets out.
}

// The elder sheds the most rust, so its line is the contour, and the others' lines shade it.
const elders_bite = Bite { crop: 26, rust: 120 }
const followers_bite = Bite { crop: 20, rust: 42 }

// A hollow is too small for a herd unless it has this many lattice cells of grazing.
const least_grazing = 12

// Scatters herds over a pasture, so that each separate basin has at least one. The first herds
// start in or off the harbors.
pub fn gather_herds(edit plain: Plain, pasture: Pasture) -> List<Herd> {
  var homes = pasture.grazing(), is_taken = List.filled(field.area, false), herds = List<Herd>()
  harbors = copy plain.boats.seabed.harbors
  homes.sort_by(home => {
    harbors.map(harbor => (harbor - field.center(home)).length()).min_by(gap => gap) else 0.0
  })

  for home in homes {
    if is_taken[home] { continue }
    territory = pasture.survey(field.center(home), pasture.kind.territory).cells
    grazing = territory.count(cell => pasture.is_grazing(cell))
    if grazing < least_grazing { continue }
    size = min(pasture.kind.herd_size, 1 + grazing / (pasture.kind.reach * 3))
    herds.push(gather_herd(edit plain, pasture, field.center(home), size) else continue)
    for cell in territory { is_taken[cell] = true }
  }

  herds
}

// Lines a herd up along the shoal behind its elder, for as far as there's room.
fn gather_herd(edit plain: Plain, pasture: Pasture, home: Point, size: Int) -> Herd? {
  kind = pasture.kind
  var trail: List<Point> = [home], at = home
  for _ in 0..(size - 1) * spacing(kind) {
    correction = ((boat.inmost_lane - pasture.slack_at(at)) / 2.0).clamp(-1.0, 1.0)
    at += pasture.seaward(at) * correction - pasture.alongshore(at)
    trail.insert(0, at)
  }

  var members = List<Member>()
  for rank in 0..size {
    footstep = trail.size - 1 - rank * spacing(kind)
    if not plain.boats.launch(Hull { kind, at: fleet.spot_near(trail[footstep]) }) { break }
    members.push(Member {
      boat: Boat {
        index: plain.boats.hulls.size - 1,
        heading: pasture.alongshore(trail[footstep]),
      },
      footstep,
      daring: if rank == 0 { 8.0 } else { 25.0 + 60.0 * plain.rng.float() },
    })
  }

  if members.is_empty() { return none }
  Herd { kind, members, trail, rest: plain.rng.below(60) }
}

// The distance that a boat likes to keep from the one ahead.
fn spacing(kind: Kind) -> Int { fleet.berth(kind) * 2 + 6 }

// Moves each boat by one step.
pub fn Herd.advance(edit self, edit plain: Plain, pasture: Pasture) {
  if @rest > 0 {
    @rest -= 1
    return
  }

  for rank in 0..@members.size {
    wish = if rank == 0 { @lead(plain, pasture) } else { @follow(rank, plain, pasture) }
    edit member = @members[rank]
    member.boat.choose_lane(plain, pasture, member.daring)
    member.boat.walk(edit plain, pasture, wish)
  }
}

fn Herd.lead(edit self, plain: Plain, pasture: Pasture) -> Wish {
  at = @members[0].boat.place(plain)
  if (at - @trail[@trail.size - 1]).length() >= 1.0 { @trail.push(at) }
  @members[0].footstep = @trail.size - 1

  // The elder slows down for stragglers, but never stops, in case it's what is in their way.
  file_length = @members[0].footstep - @members[@members.size - 1].footstep
  haste = if file_length > @members.size * spacing(@kind) * 2 { 0.4 } else { 0.85 }
  Wish { toward: @members[0].boat.grazing_course(plain, pasture), haste, bite: elders_bite }
}

fn Herd.follow(edit self, rank: Int, plain: Plain, pasture: Pasture) -> Wish {
  ahead = @members[rank - 1].boat.place(plain)
  last_footstep = @members[rank - 1].footstep
  edit member = @members[rank]
  at = member.boat.place(plain)
  sight = F64(spacing(@kind)) * 0.5 + member.boat.lane
  while member.footstep < last_footstep and (@trail[member.footstep] - at).length() < sight {
    member.footstep += 1
  }

  // It grazes by its own feel for the depth, so long as that's the way that the elder went.
  to_trail = (@trail[member.footstep] - at).normalize_or_zero()
  course = member.boat.grazing_course(plain, pasture)
  is_on_trail = (@trail[member.footstep] - at).length() < sight + 4.0 and course.dot(to_trail) > 0.0

  gap = max((ahead - at).length(), F64(last_footstep - member.footstep))
  haste = ((gap - F64(spacing(@kind))) / 8.0 + 0.6).clamp(0.0, 1.2)
  Wish { toward: if is_on_trail { course } else { to_trail }, haste, bite: followers_bite }
}
