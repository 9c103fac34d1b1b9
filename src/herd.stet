// A herd walks in file. The elder picks the way, and the younger boats follow its trail.
import ./boat { Boat, Plain, Wish, spacing }
import ./crust { Bite }
import ./departures { Departures }
import ./field
import ./fleet { Fleet, Hull }
import ./haunt { Haunt }
import ./outline { Point }
import ./pasture { Pasture, tightest_neck }
import ./species { Kind }

// `footstep` is the position in the herd's trail that this boat has come to.
pub data Member { boat: Boat, footstep: Int, daring: F64, haunt: Haunt }

data Footstep { at: Point, is_grazing: Bool = true }

pub type Herd {
  pub readonly kind: Kind,
  pub readonly members: List<Member>,  // The elder is first.
  trail: List<Footstep>,               // Where the elder has been, at intervals of about a cell.
  rest: Int,                           // The steps left before it sets out.
  // The way to fresh grazing, which is first. It's empty while they graze.
  route: List<Point> = [],
  bareness: F64 = 0.0,  // How much of the crust that the elder has lately met was already cropped.
  steps_grazed: Int = 0,  // Since it last thought of moving on.
}

// The elder sheds the most rust, so its line is the contour, and the others' lines shade it.
const elders_bite = Bite { crop: 30, rust: 190 }
const followers_bite = Bite { crop: 24, rust: 60 }

// The most spare water, in centimeters, that a young boat will put up with under its keel.
const most_daring = 65.0

// A territory has at most this many cells of grazing for each cell of its kind's pace. That's about
// half of what an elder walks in the story, which leaves time to go back for what was missed.
const grazing_per_pace = 480.0

// Herds move on rarely, and only for untouched crust. Restless ones spend their time in crowds.
const untouched = 12.0
const steps_between_searches = 400
const rivals_distance = 120.0
const longest_stretch = 1500  // How far back along fresh crust a herd looks for its start.

// This brings a skiff, which is the quickest kind, up to the longest step that the fleet allows.
const full_haste = 1.25

// With less slack than this, an elder is near enough to a shoal to take up its lane there.
const near_lane = 6.0

// Scatters herds over a pasture, so that each separate basin has at least one. The first herds
// start in or off the harbors.
pub fn gather_herds(edit plain: Plain, pasture: Pasture) -> List<Herd> {
  var homes = pasture.grazing(), is_taken = List.filled(field.area, false), herds = List<Herd>()
  harbors = copy plain.boats.seabed.harbors
  homes.sort_by(home => {
    harbors.map(harbor => (harbor - field.center(home)).length()).min_by(gap => gap) else 0.0
  })

  for home in homes {
    if is_taken[home] { continue }
    territory = territory_around(home, pasture)

    // A small hollow feeds fewer boats, or none.
    grazing = territory.count(cell => pasture.is_grazing(cell))
    size = min(pasture.kind.herd_size, grazing / spacing(pasture.kind))
    if size == 0 or haunt.is_one_place(territory, pasture.kind) { continue }
    herds.push(gather_herd(edit plain, pasture, field.center(home), size) else continue)
    for cell in territory { is_taken[cell] = true }
  }

  herds
}

// The ground nearest to a home, up to as much grazing as one herd can chart.
fn territory_around(home: Int, pasture: Pasture) -> List<Int> {
  var cells = List<Int>(), grazing = 0
  for cell in pasture.survey(field.center(home), pasture.kind.territory).cells {
    if pasture.is_grazing(cell) { grazing += 1 }
    if F64(grazing) > pasture.kind.pace * grazing_per_pace { break }
    cells.push(cell)
  }

  cells
}

// Lines a herd up along the shoal behind its elder, for as far as there's room.
fn gather_herd(edit plain: Plain, pasture: Pasture, home: Point, size: Int) -> Herd? {
  kind = pasture.kind
  var trail: List<Point> = [home], at = home
  for _ in 0..(size - 1) * spacing(kind) {
    at = step_back(at, pasture)
    trail.insert(0, at)
  }

  var members = List<Member>()
  for rank in 0..size {
    footstep = trail.size - 1 - rank * spacing(kind)
    if not plain.boats.launch(Hull { kind, at: fleet.spot_near(trail[footstep]) }) { break }
    members.push(Member {
      boat: Boat {
        index: plain.boats.hulls.size - 1,
        heading: pasture.alongshore(trail[footstep]),
      },
      footstep,
      daring: if rank == 0 { 8.0 } else { (0.25 + 0.75 * plain.rng.float()) * most_daring },
      haunt: Haunt(kind),
    })
  }

  if members.is_empty() { return none }
  Herd {
    kind,
    members,
    trail: trail.map(place => Footstep { at: place }),
    rest: plain.rng.below(60),
  }
}

// Goes about one cell back along the elder's lane, against the way that boats graze it.
fn step_back(at: Point, pasture: Pasture) -> Point {
  correction = ((boat.inmost_lane - pasture.slack_at(at)) / 2.0).clamp(-1.0, 1.0)
  at + (pasture.seaward(at) * correction - pasture.alongshore(at))
}

// Moves each boat by one step. There are four ways of getting a boat unstuck, and each outranks
// those below it, as they all outrank leading and following.
//
// 1. Departing, in `move_on`. A boat that has kept to one place for years leaves it, and those in
//    its way make way, even if they're leaving too but tired later. Either ends any dodge.
// 2. Shying, in `Boat.keep_temper`. A boat that's at a standstill dodges in any direction, even if
//    it was giving way.
// 3. Giving way, in `Boat.give_way`. A boat that's long held up dodges away from those beside it
//    that were launched before it. It starts only if it's not dodging already.
// 4. Backing out, in `follow`. The young back away from a stalled elder, or else stand aside for
//    one that's coming at them. That's only a wish, and `Boat.walk` puts a dodge before any wish.
pub fn Herd.advance(edit self, edit plain: Plain, pasture: Pasture) {
  claim boat.carries_on(old plain, plain)

  if @rest > 0 {
    @rest -= 1
    return
  }

  // A follower that has been passed drops back a place, so that none waits for a boat behind it.
  @members[1..].sort_by(member => -member.footstep)
  for rank in 0..@members.size {
    @watch_haunt(rank, plain.boats, edit plain.departures, pasture)
    parting = @move_on(rank, plain.boats, edit plain.departures)
    if rank == 0 {
      @lay_trail(plain, is_grazing: parting is none and @route.is_empty())
    }

    wish = parting
      else if rank == 0 { @lead(plain, pasture) } else { @follow(rank, plain, pasture) }
    edit member = @members[rank]
    member.boat.choose_lane(plain, pasture, member.daring)
    member.boat.walk(edit plain, pasture, wish)
  }
}

// The grazing that this herd has taken, or is on its way to.
pub fn Herd.claimed_ground(self, plain: Plain) -> Point {
  @route.first() else @members[0].boat.place(plain)
}

// A herd is hungry once the crust is half as bare as one elder of its kind would leave it.
pub fn Herd.is_hungry(self) -> Bool {
  one_pass = F64(elders_bite.crop) * F64(@kind.reach) / 2.0
  @steps_grazed >= steps_between_searches and @bareness > one_pass / 2.0
}

// Sets out for the nearest grazing that's untouched, and that no rival has claimed, if there's
// any. This is what brings a herd to an island that none has been around.
pub fn Herd.seek_fresh_crust(edit self, plain: Plain, pasture: Pasture, rivals: [Point]) {
  @steps_grazed = 0
  survey = pasture.survey(@members[0].boat.place(plain), field.width)
  found = survey.cells.find_where(cell => {
    pasture.is_grazing(cell)
      and is_fresh(field.center(cell), plain, pasture)
      and rivals.all(rival => (rival - field.center(cell)).length() > rivals_distance)
  }) else return

  start = start_of_stretch(field.center(survey.cells[found]), plain, pasture)
  goal = survey.cells.find_min_by(cell => (field.center(cell) - start).length_squared())
  @route = survey.way_back(goal else panic("a survey has a cell"))
  @bareness = 0.0

  // Circling in a small hollow has got it nowhere, but that's no reason to give this journey up.
  @members[0].boat.spacings_tried = 0.0
}

// Boats graze in just one direction, so a herd that came to the wrong end of a stretch of fresh
// crust would walk straight out of it. A whole untouched loop can be started anywhere.
fn start_of_stretch(within: Point, plain: Plain, pasture: Pasture) -> Point {
  var at = within
  for _ in 0..longest_stretch {
    at = step_back(at, pasture)
    if not is_fresh(at, plain, pasture) {
      for _ in 0..4 { at += pasture.alongshore(at) }
      return at
    }
  }

  within
}

fn is_fresh(at: Point, plain: Plain, pasture: Pasture) -> Bool {
  bareness_around(field.cell_at(at), plain, pasture) < untouched
}

// The most that's been cropped along a short stretch of the elder's lane. Neither one fresh speck
// nor the fringe of an old swath is worth a journey.
fn bareness_around(cell: Int, plain: Plain, pasture: Pasture) -> F64 {
  near = field.center(cell)
  at = near + pasture.seaward(near) * (boat.inmost_lane - pasture.slack_at(near))
  along = pasture.alongshore(at) * F64(pasture.kind.reach)
  var most = 0
  for place in [at - along, at, at + along] {
    most = max(most, plain.crust.patches[field.cell_at(place)].cropped)
  }

  F64(most)
}

fn Herd.lay_trail(edit self, plain: Plain, is_grazing: Bool) {
  at = @members[0].boat.place(plain)
  if (at - @trail[@trail.size - 1].at).length() >= 1.0 { @trail.push(Footstep { at, is_grazing }) }
  @members[0].footstep = @trail.size - 1
}

// At each look, a boat that has tired of its haunt joins the departures, and one that's among them
// checks its way.
fn Herd.watch_haunt(
  edit self,
  rank: Int,
  boats: Fleet,
  edit departures: Departures,
  pasture: Pasture,
) {
  elder_at = boats.hulls[@members[0].boat.index].at.point()
  edit member = @members[rank]
  if not member.haunt.count_step() { return }

  index = member.boat.index
  member.haunt.look(boats.hulls[index].at.point())
  if member.haunt.is_tiresome() and not departures.has(index) {
    departures.join(index, member.haunt.exit())
  }

  // An elder makes for a lane that won't lead it straight back, and the young make for the elder.
  departures.find_way(index, boats, pasture, (from, to) => {
    if rank > 0 { return (to - elder_at).length() < (from - elder_at).length() }
    pasture.slack_at(to) < near_lane and pasture.alongshore(to).dot(to - from) > 0.0
  })
}

// The wish of a boat that's leaving its haunt, or making way for one that is.
fn Herd.move_on(edit self, rank: Int, boats: Fleet, edit departures: Departures) -> Wish? {
  edit member = @members[rank]
  index = member.boat.index
  departures.note_progress(index, boats.hulls[index])
  toward = match try departures.order_for(index, boats) {
    :make_way(aside) => aside
    :leave(course) => {
      departures.count_try(index, @kind)
      course
    }
  }

  // It drops whatever it was doing, which would only bring it back. But an elder that's just
  // making way goes on with its journey afterward.
  member.boat.dodge = none
  if rank == 0 and departures.has(index) { @route.clear() }

  // It may be going back along the trail, and keeps its place there so as not to be cut off.
  behind = max(member.footstep - spacing(@kind), 0)
  member.footstep = behind + nearest_footstep(@trail[behind..], boats.hulls[index].at.point())

  // The way out may be through a creek, so it will take any ground where it floats.
  Wish { toward, haste: full_haste, bite: boat.nibble, least_slack: -F64.infinity() }
}

fn Herd.lead(edit self, plain: Plain, pasture: Pasture) -> Wish {
  elder = @members[0].boat
  at = elder.place(plain)

  // The elder slows down for stragglers, but never stops, in case it's what is in their way.
  file_length = @members[0].footstep - @members[@members.size - 1].footstep
  haste = if file_length > @members.size * spacing(@kind) * 2 { 0.5 } else { 0.9 }

  // There's no use in pushing on, against the herds that graze there, to crust that's gone.
  if @route.first() is some(goal) and not is_fresh(goal, plain, pasture) { @route.clear() }

  // Nor in pushing at a shoal, if it has come to the wrong side of one.
  if @is_elder_stalled() and @route.last() is some(next) and not pasture.is_clear(at, next) {
    @route.clear()
  }

  if @next_waypoint(at, pasture) is some(waypoint) {
    return Wish { toward: (waypoint - at).normalize_or_zero(), haste, bite: boat.nibble }
  }

  under_bow = field.cell_at(at + elder.heading * F64(@kind.reach - 1))
  @bareness += (F64(plain.crust.patches[under_bow].cropped) - @bareness) * 0.02
  @steps_grazed += 1
  Wish { toward: elder.grazing_course(plain, pasture), haste, bite: elders_bite }
}

// Drops the part of the route that the elder can cut straight past, and all of it on arrival.
fn Herd.next_waypoint(edit self, at: Point, pasture: Pasture) -> Point? {
  while @route.last() is some(next) {
    is_reached = (next - at).length() < F64(spacing(@kind)) * 0.4
    can_skip = @route.size > 1 and pasture.is_clear(at, @route[@route.size - 2])
    if not is_reached and not can_skip { return next }
    _ = @route.pop()
  }

  none
}

fn Herd.follow(edit self, rank: Int, plain: Plain, pasture: Pasture) -> Wish {
  follower = @members[rank].boat
  at = follower.place(plain)

  // Looking well ahead lets it skip any tangle that the elder walked in a crowd.
  way_ahead = @trail[@members[rank].footstep..].first_items(spacing(@kind) * 3)
  @members[rank].footstep += nearest_footstep(way_ahead, at)

  // One that's cut off from the trail by a shoal follows that around, and picks up the trail
  // anywhere.
  rest_of_trail = @trail[@members[rank].footstep..]
  if not rest_of_trail.first_items(spacing(@kind))
      .any(footstep => pasture.is_passable(at, footstep.at)) {
    @members[rank].footstep += nearest_footstep(rest_of_trail, at)
    return Wish {
      toward: follower.grazing_course(plain, pasture),
      haste: full_haste,
      bite: boat.nibble,
    }
  }

  // Where there's no room to stand aside, as in the neck of a bay, the young have to back out.
  from_elder = at - @members[0].boat.place(plain)
  if @is_elder_stalled() and from_elder.length() < F64(spacing(@kind)) * 3.0 {
    return @back_out(from_elder.normalize_or_zero(), plain, pasture)
  }

  if @is_in_elders_way(rank, plain) { return @stand_aside(at, plain, pasture) }

  // It never quite stops, since that would block the herds behind.
  gap = @members[rank - 1].footstep - @members[rank].footstep
  haste = (F64(gap - spacing(@kind)) / 8.0 + 0.6).clamp(0.3, full_haste)

  // It grazes by its own feel for the depth, so long as that's the way that the elder went.
  in_view = @trail[@members[rank].footstep..].first_items(spacing(@kind))
  aim = in_view.last_where(footstep => pasture.is_clear(at, footstep.at)) else in_view[0]
  to_trail = (aim.at - at).normalize() else follower.heading
  course = follower.grazing_course(plain, pasture)
  is_close = (aim.at - at).length() < F64(spacing(@kind)) * 1.3 + follower.lane
  if aim.is_grazing and is_close and course.dot(to_trail) > 0.0 {
    Wish { toward: course, haste, bite: followers_bite }
  } else {
    // One that has been pushed through a neck has to squeeze back the same way.
    least_slack = if pasture.is_clear(at, aim.at) { 0.0 } else { tightest_neck }
    Wish { toward: to_trail, haste, bite: boat.nibble, least_slack }
  }
}

fn nearest_footstep(trail: [Footstep], at: Point) -> Int {
  trail.find_min_by(footstep => (footstep.at - at).length_squared())
    else panic("a member is on the trail")
}

fn Herd.is_elder_stalled(self) -> Bool { @members[0].boat.is_stalled() }

// One that's ahead of the elder is driven along before it. If it only backed straight away, it
// would come to rest against the far side of a neck, and still be in the way.
fn Herd.back_out(self, away: Point, plain: Plain, pasture: Pasture) -> Wish {
  course = @members[0].boat.grazing_course(plain, pasture)
  toward = if away.dot(course) > 0.0 { away + course } else { away }
  Wish { toward: toward.normalize_or_zero(), haste: 1.0, bite: boat.nibble }
}

// A follower that's far back on the trail can be in the way too, if the elder has doubled back.
fn Herd.is_in_elders_way(self, rank: Int, plain: Plain) -> Bool {
  elder = @members[0].boat
  from_elder = @members[rank].boat.place(plain) - elder.place(plain)
  from_elder.length() < F64(spacing(@kind)) * 1.5 and from_elder.dot(elder.heading) > 0.0
}

// A follower moves off to one side and drops back. Near a shoal, only the seaward side has room.
fn Herd.stand_aside(self, at: Point, plain: Plain, pasture: Pasture) -> Wish {
  elder = @members[0].boat
  abeam = elder.heading.perpendicular()
  aside = if pasture.slack_at(at) < 8.0 {
    pasture.seaward(at)
  } else {
    abeam * abeam.dot(at - elder.place(plain)).sign()
  }

  Wish { toward: (aside - elder.heading * 0.3).normalize_or_zero(), haste: 0.8, bite: boat.nibble }
}
