// Gets the boats that have tired of their haunts out of them, and has other boats make way.
// Herd.advance says how this ranks with the other ways of getting unstuck.
import ./field
import ./fleet { Fleet, Hull }
import ./haunt { Exit }
import ./outline { Point }
import ./pasture { Pasture, lattice, survey_where }
import ./species { Kind }

// The boats that are leaving. The one that tired first has the right of way.
pub type Departures { queue: List<Departure> = [] }

data Departure {
  index: Int,  // The position of the boat's hull in the fleet.
  exit: Exit,
  way: List<Point> = [],   // Its waypoints, which are cells of a survey. The end is first.
  cells_tried: F64 = 0.0,  // How far it would have come, if nothing had held it up.
}

// The direction in which a departure sends a boat, and why.
pub type Order = leave(Point) | make_way(Point)

// How many more waypoints a boat will walk, to come out where it would like to.
const longest_detour = 15

// A way is a staircase on the lattice. This reaches past one stair, so that a boat cuts the
// corners.
const waypoint_reach = 5.0

// A search goes just over one waypoint past an exit's distance, so that a way can end beyond it.
const search_margin = F64(lattice + 1)

// A way out is about one haunt's width long, so a boat that has tried this many isn't getting
// through. It loses its turn, since it may be trapping the boat that it pushes.
const widths_in_a_turn = 2.0

// The cells that a boat keeps between its berth and that of one that's going by.
const passing_room = 2

pub fn Departures.new() -> Departures { Departures {} }

fn Departures.position_of(self, index: Int) -> Int? {
  @queue.find_where(departure => departure.index == index)
}

pub fn Departures.has(self, index: Int) -> Bool { @position_of(index) is not none }

pub fn Departures.join(edit self, index: Int, exit: Exit) { @queue.push(Departure { index, exit }) }

// Gives a boat that's leaving a way out, unless the one that it has is still free. `is_onward` says
// whether it would like to get from one place to another.
pub fn Departures.find_way(
  edit self,
  index: Int,
  boats: Fleet,
  pasture: Pasture,
  is_onward: fn(Point, Point) -> Bool,
) {
  edit own = @queue[@position_of(index) else return]
  if not own.has_free_way(boats) { own.reroute(boats, pasture, is_onward) }
}

// Drops the waypoints that a boat has come to, and the boat itself if its turn is over.
pub fn Departures.note_progress(edit self, index: Int, hull: Hull) {
  position = @position_of(index) else return
  @queue[position].pass_waypoints(hull.at.point())
  if @queue[position].is_over(hull.kind) { _ = @queue.remove(position) }
}

// A boat heeds the first departure that's its own, or that it's in the way of.
pub fn Departures.order_for(self, index: Int, boats: Fleet) -> Order? {
  hull = boats.hulls[index]
  for departure in @queue {
    if departure.index == index { return :leave(departure.course_from(hull.at.point())) }
    if departure.way_aside(hull, boats) is some(aside) { return :make_way(aside) }
  }

  none
}

// Uses up a step of a boat's turn. The steps that it spends making way don't count.
pub fn Departures.count_try(edit self, index: Int, kind: Kind) {
  @queue[@position_of(index) else panic("the boat is leaving")].cells_tried += kind.pace
}

fn Departure.pass_waypoints(edit self, at: Point) {
  while @way.last() is some(next) and (next - at).length() <= waypoint_reach { _ = @way.pop() }
}

// It has arrived, found no way, or run out of time.
fn Departure.is_over(self, kind: Kind) -> Bool {
  @way.is_empty() or @cells_tried > widths_in_a_turn * haunt.width(kind)
}

fn Departure.course_from(self, at: Point) -> Point {
  ((@way.last() else panic("it has a way")) - at).normalize_or_zero()
}

// Where another hull has to go, if it's in the way. That's both aside and ahead of the boat that's
// leaving, since in a neck there's no room at the side.
fn Departure.way_aside(self, other: Hull, boats: Fleet) -> Point? {
  (own, at) = (boats.hulls[@index], other.at.point())
  nearest = try @way.min_by(place => (place - at).length())
  room = F64(fleet.berth(other.kind) + fleet.berth(own.kind) + passing_room)
  if (nearest - at).length() >= room { return none }
  (aside, ahead) = (at - nearest, at - own.at.point())
  (aside.normalize_or_zero() + ahead.normalize_or_zero()).normalize_or_zero()
}

fn Departure.has_free_way(self, boats: Fleet) -> Bool {
  not @way.is_empty() and @way.all(place => @has_room(place, boats))
}

// It goes around the other boats, or if it's boxed in, through where they are. Failing that, it
// tries for a nearer exit, a waypoint at a time. In a hollow with no way out, the way stays empty.
fn Departure.reroute(
  edit self,
  boats: Fleet,
  pasture: Pasture,
  is_onward: fn(Point, Point) -> Bool,
) {
  at = boats.hulls[@index].at.point()
  @way =
    @best_way(at, pasture, is_onward, place => @floats(place, boats) and @has_room(place, boats))
  while @way.is_empty() and @exit.distance >= @exit.least_distance {
    @way = @best_way(at, pasture, is_onward, place => @floats(place, boats))
    if @way.is_empty() { @exit.distance -= F64(lattice) }
  }
}

fn Departure.hull_at(self, place: Point, boats: Fleet) -> Hull {
  Hull { kind: boats.hulls[@index].kind, at: fleet.spot_near(place) }
}

fn Departure.floats(self, place: Point, boats: Fleet) -> Bool {
  fleet.floats(boats.seabed, @hull_at(place, boats))
}

fn Departure.has_room(self, place: Point, boats: Fleet) -> Bool {
  hull = @hull_at(place, boats)
  for i, other in boats.hulls {
    if i != @index and not fleet.keeps_clear(hull, other) { return false }
  }

  true
}

// A short way over open ground that ends far enough away, or an empty one if there's none. It may
// pass through a creek, but doesn't end in one, which might be blind.
fn Departure.best_way(
  self,
  at: Point,
  pasture: Pasture,
  is_onward: fn(Point, Point) -> Bool,
  is_open: fn(Point) -> Bool,
) -> List<Point> {
  (from, distance) = (@exit.from, @exit.distance)
  survey = survey_where(at, field.width, cell => {
    (field.center(cell) - from).length() < distance + search_margin and is_open(field.center(cell))
  })

  var ways = List<List<Point>>()
  for i, cell in survey.cells {
    end = field.center(cell)
    if (end - from).length() >= distance and pasture.slack_at(end) >= 0.0 {
      ways.push(survey.way_back(i))
    }
  }

  ways.min_by(way => way.size + if is_onward(from, way[0]) { 0 } else { longest_detour }) else []
}
