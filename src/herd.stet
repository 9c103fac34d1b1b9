// A herd walks in file. The elder picks the way, and the younger boats follow its trail.
import ./boat { Boat, Plain, Wish }
import ./crust { Bite }
import ./field
import ./fleet { Hull }
import ./outline { Point }
import ./pasture { Pasture }
import ./species { Kind }

// `footstep` is the position in the herd's trail that this boat is making for.
pub data Member { boat: Boat, footstep: Int, daring: F64 }

data Footstep { at: Point, is_grazing: Bool = true }

pub type Herd {
  pub readonly kind: Kind,
  pub readonly members: List<Member>,  // The elder is first.
  trail: List<Footstep>,               // Where the elder has been, at intervals of about a cell.
  rest: Int,                           // The steps left before it sets out.
  // The way to fresh grazing, which is first. It's empty while they graze.
  route: List<Point> = [],
  bareness: F64 = 0.0,  // How much of the crust that the elder has lately met was already cropped.
  steps_grazed: Int = 0,  // Since it last thought of moving on.
}

// The elder sheds the most rust, so its line is the contour, and the others' lines shade it.
const elders_bite = Bite { crop: 26, rust: 120 }
const followers_bite = Bite { crop: 20, rust: 42 }

// A herd on the move hardly stops to eat, so its crossing barely shows on the chart.
const travelers_bite = Bite { crop: 1, rust: 9 }

const steps_between_searches = 120
const rivals_distance = 130.0

// A hollow is too small for a herd unless it has this many lattice cells of grazing.
const least_grazing = 12

// Scatters herds over a pasture, so that each separate basin has at least one. The first herds
// start in or off the harbors.
pub fn gather_herds(edit plain: Plain, pasture: Pasture) -> List<Herd> {
  var homes = pasture.grazing(), is_taken = List.filled(field.area, false), herds = List<Herd>()
  harbors = copy plain.boats.seabed.harbors
  homes.sort_by(home => {
    harbors.map(harbor => (harbor - field.center(home)).length()).min_by(gap => gap) else 0.0
  })

  for home in homes {
    if is_taken[home] { continue }
    territory = pasture.survey(field.center(home), pasture.kind.territory).cells
    grazing = territory.count(cell => pasture.is_grazing(cell))
    if grazing < least_grazing { continue }
    size = min(pasture.kind.herd_size, 1 + grazing / (pasture.kind.reach * 3))
    herds.push(gather_herd(edit plain, pasture, field.center(home), size) else continue)
    for cell in territory { is_taken[cell] = true }
  }

  herds
}

// Lines a herd up along the shoal behind its elder, for as far as there's room.
fn gather_herd(edit plain: Plain, pasture: Pasture, home: Point, size: Int) -> Herd? {
  kind = pasture.kind
  var trail: List<Point> = [home], at = home
  for _ in 0..(size - 1) * spacing(kind) {
    correction = ((boat.inmost_lane - pasture.slack_at(at)) / 2.0).clamp(-1.0, 1.0)
    at += pasture.seaward(at) * correction - pasture.alongshore(at)
    trail.insert(0, at)
  }

  var members = List<Member>()
  for rank in 0..size {
    footstep = trail.size - 1 - rank * spacing(kind)
    if not plain.boats.launch(Hull { kind, at: fleet.spot_near(trail[footstep]) }) { break }
    members.push(Member {
      boat: Boat {
        index: plain.boats.hulls.size - 1,
        heading: pasture.alongshore(trail[footstep]),
      },
      footstep,
      daring: if rank == 0 { 8.0 } else { 25.0 + 60.0 * plain.rng.float() },
    })
  }

  if members.is_empty() { return none }
  Herd {
    kind,
    members,
    trail: trail.map(place => Footstep { at: place }),
    rest: plain.rng.below(60),
  }
}

// The distance that a boat likes to keep from the one ahead.
fn spacing(kind: Kind) -> Int { fleet.berth(kind) * 2 + 6 }

// Moves each boat by one step.
pub fn Herd.advance(edit self, edit plain: Plain, pasture: Pasture) {
  if @rest > 0 {
    @rest -= 1
    return
  }

  for rank in 0..@members.size {
    wish = if rank == 0 { @lead(plain, pasture) } else { @follow(rank, plain, pasture) }
    edit member = @members[rank]
    member.boat.choose_lane(plain, pasture, member.daring)
    member.boat.walk(edit plain, pasture, wish)
  }
}

// The grazing that this herd has taken, or is on its way to.
pub fn Herd.claimed_ground(self, plain: Plain) -> Point {
  @route.first() else @members[0].boat.place(plain)
}

pub fn Herd.is_hungry(self) -> Bool { @steps_grazed >= steps_between_searches and @bareness > 90.0 }

// Sets out for the nearest grazing that's much fresher, and that no rival has claimed, if there's
// any. This is what brings a herd to an island that none has been around.
pub fn Herd.seek_fresh_crust(edit self, plain: Plain, pasture: Pasture, rivals: [Point]) {
  @steps_grazed = 0
  survey = pasture.survey(@members[0].boat.place(plain), field.width)
  found = survey.cells.find_where(cell => {
    pasture.is_grazing(cell)
      and bareness_around(cell, plain, pasture) < @bareness / 8.0
      and rivals.all(rival => (rival - field.center(cell)).length() > rivals_distance)
  })

  @route = survey.way_back(found else return)
  @bareness = 0.0
}

// The most that's been cropped along a short stretch, since one fresh speck isn't worth a journey.
fn bareness_around(cell: Int, plain: Plain, pasture: Pasture) -> F64 {
  at = field.center(cell)
  along = pasture.alongshore(at) * F64(pasture.kind.reach)
  var most = 0
  for place in [at - along, at, at + along] {
    most = max(most, plain.crust.patches[field.cell_at(place)].cropped)
  }

  F64(most)
}

fn Herd.lead(edit self, plain: Plain, pasture: Pasture) -> Wish {
  elder = @members[0].boat
  at = elder.place(plain)
  if (at - @trail[@trail.size - 1].at).length() >= 1.0 {
    @trail.push(Footstep { at, is_grazing: @route.is_empty() })
  }

  @members[0].footstep = @trail.size - 1

  // The elder slows down for stragglers, but never stops, in case it's what is in their way.
  file_length = @members[0].footstep - @members[@members.size - 1].footstep
  haste = if file_length > @members.size * spacing(@kind) * 2 { 0.5 } else { 0.9 }
  if @next_waypoint(at, pasture) is some(waypoint) {
    return Wish { toward: (waypoint - at).normalize_or_zero(), haste, bite: travelers_bite }
  }

  under_bow = field.cell_at(at + elder.heading * F64(@kind.reach - 1))
  @bareness += (F64(plain.crust.patches[under_bow].cropped) - @bareness) * 0.02
  @steps_grazed += 1
  Wish { toward: elder.grazing_course(plain, pasture), haste, bite: elders_bite }
}

// Drops the part of the route that the elder can cut straight past, and all of it on arrival.
fn Herd.next_waypoint(edit self, at: Point, pasture: Pasture) -> Point? {
  while @route.last() is some(next) {
    is_reached = (next - at).length() < F64(spacing(@kind)) * 0.4
    can_skip = @route.size > 1 and pasture.is_clear(at, @route[@route.size - 2])
    if not is_reached and not can_skip { return next }
    _ = @route.pop()
  }

  none
}

fn Herd.follow(edit self, rank: Int, plain: Plain, pasture: Pasture) -> Wish {
  ahead = @members[rank - 1].boat.place(plain)
  last_footstep = @members[rank - 1].footstep
  edit member = @members[rank]
  at = member.boat.place(plain)
  sight = F64(spacing(@kind)) * 0.5 + member.boat.lane
  while member.footstep < last_footstep and (@trail[member.footstep].at - at).length() < sight {
    member.footstep += 1
  }

  // It grazes by its own feel for the depth, so long as that's the way that the elder went.
  footstep = @trail[member.footstep]
  to_trail = footstep.at - at
  course = member.boat.grazing_course(plain, pasture)
  is_grazing =
    footstep.is_grazing and to_trail.length() < sight + 4.0 and course.dot(to_trail) > 0.0

  gap = max((ahead - at).length(), F64(last_footstep - member.footstep))
  haste = ((gap - F64(spacing(@kind))) / 8.0 + 0.6).clamp(0.0, 1.2)
  if is_grazing { return Wish { toward: course, haste, bite: followers_bite } }
  Wish { toward: to_trail.normalize_or_zero(), haste, bite: travelers_bite }
}
