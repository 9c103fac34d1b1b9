// Keeps a boat from staying in one place, whatever holds it there: a bay that its lane runs round,
// a crowd, or a tangle in its elder's trail. It asks only where the boat has been, and not why.
import ./field
import ./fleet { Fleet, Hull }
import ./outline { Point, point }
import ./pasture { Pasture, survey_where }
import ./species { Kind }

// `places` are where one boat was at each look, as far back as they're all near it.
pub type Haunt { steps: Int = 0, places: List<Point> = [] }

// The boats that are leaving their haunts. The one that tired first has the right of way.
pub type Departures { queue: List<Departure> = [] }

data Departure {
  index: Int,             // The position of the boat's hull in the fleet.
  from: Point,            // The middle of its haunt.
  distance: F64,          // How far from there it means to go.
  least_distance: F64,    // What it will settle for, in a hollow that has no room for that.
  way: List<Point> = [],  // The end is first.
  effort: F64 = 0.0,      // How many cells it has tried to walk.
}

const steps_between_looks = 20

// A mother ship in a crowd may need as long again to get away, and no boat may stay for over 700.
const patience = 340

// One that has come most of the way across its haunt may only be slow, and is left to graze longer.
const patience_while_crossing = 400

// How many more waypoints a boat will walk, to come out where it would like to.
const longest_detour = 15

// A boat that keeps to ground no wider than this is about a berth's width from its middle at most.
fn width_of_a_place(kind: Kind) -> F64 { F64(4 * fleet.berth(kind) + 2) }

// A small boat can walk a wider ring than that, and still seem to circle on the spot.
fn width_of_a_haunt(kind: Kind) -> F64 { max(width_of_a_place(kind), 48.0) }

// Whether a boat that had only these cells to walk on could never move on.
pub fn is_one_place(cells: [Int], kind: Kind) -> Bool {
  cells.all(a => {
    cells.all(b => (field.center(a) - field.center(b)).length() <= width_of_a_place(kind))
  })
}

pub fn Haunt.new() -> Haunt { Haunt {} }
pub fn Departures.new() -> Departures { Departures {} }

pub fn Departures.has(self, index: Int) -> Bool {
  @queue.any(departure => departure.index == index)
}

// Counts one step for the boat whose hull is at `index`, and has it leave if it has stayed too
// long. `is_onward` says whether it would like to get from one place to another.
pub fn Haunt.pass_time(
  edit self,
  index: Int,
  boats: Fleet,
  pasture: Pasture,
  edit departures: Departures,
  is_onward: fn(Point, Point) -> Bool,
) {
  @steps += 1
  if @steps % steps_between_looks != 1 { return }

  (at, width) = (boats.hulls[index].at.point(), width_of_a_haunt(pasture.kind))
  if @places.find_last_where(place => (place - at).length() > width) is some(far) {
    @places.remove_range(0, far + 1)
  }

  is_crossing = @places.first() is some(first) and (first - at).length() > 0.6 * width
  limit = if is_crossing { patience_while_crossing } else { patience }
  if @places.size * steps_between_looks >= limit and not departures.has(index) {
    // A boat that walks the whole of a small hollow is left to it, but not one that keeps to a
    // part.
    lately = @places.last_items(patience / steps_between_looks).map(place => field.cell_at(place))
    distance = width + 3.0
    is_pent = is_one_place(lately, pasture.kind)
    least_distance = if is_pent { width_of_a_place(pasture.kind) / 2.0 } else { distance }

    // If it had been all round the hollow for years, that says nothing of where it's now pent.
    has_roamed = is_pent and @places.size > 2 * lately.size
    from = middle_of(if has_roamed { @places.last_items(lately.size) } else { @places[..] })
    departures.queue.push(Departure { index, from, distance, least_distance })
  }

  @places.push(at)
  if edit departures.queue.first_where(departure => departure.index == index) is some(own) {
    own.find_way(boats, pasture, is_onward)
  }
}

fn middle_of(places: [Point]) -> Point {
  var total = point(0, 0)
  for place in places { total += place }
  total / F64(places.size)
}

// It keeps to its way while that's free. Otherwise it goes around the other boats, or if it's boxed
// in, through where they are. In a hollow with no way out, the way stays empty.
fn Departure.find_way(
  edit self,
  boats: Fleet,
  pasture: Pasture,
  is_onward: fn(Point, Point) -> Bool,
) {
  if not @way.is_empty() and @way.all(place => @has_room(place, boats)) { return }

  at = boats.hulls[@index].at.point()
  @way =
    @best_way(at, pasture, is_onward, place => @floats(place, boats) and @has_room(place, boats))
  while @way.is_empty() and @distance >= @least_distance {
    @way = @best_way(at, pasture, is_onward, place => @floats(place, boats))
    if @way.is_empty() { @distance -= 3.0 }
  }
}

fn Departure.hull_at(self, place: Point, boats: Fleet) -> Hull {
  Hull { kind: boats.hulls[@index].kind, at: fleet.spot_near(place) }
}

fn Departure.floats(self, place: Point, boats: Fleet) -> Bool {
  fleet.floats(boats.seabed, @hull_at(place, boats))
}

fn Departure.has_room(self, place: Point, boats: Fleet) -> Bool {
  hull = @hull_at(place, boats)
  for i, other in boats.hulls {
    if i != @index and not fleet.keeps_clear(hull, other) { return false }
  }

  true
}

// A short way over open ground that ends far enough away, or an empty one if there's none. It may
// pass through a creek, but doesn't end in one, which might be blind.
fn Departure.best_way(
  self,
  at: Point,
  pasture: Pasture,
  is_onward: fn(Point, Point) -> Bool,
  is_open: fn(Point) -> Bool,
) -> List<Point> {
  survey = survey_where(at, field.width, cell => {
    (field.center(cell) - @from).length() < @distance + 4.0 and is_open(field.center(cell))
  })

  var ways = List<List<Point>>()
  for i, cell in survey.cells {
    end = field.center(cell)
    if (end - @from).length() >= @distance and pasture.slack_at(end) >= 0.0 {
      ways.push(survey.way_back(i))
    }
  }

  ways.min_by(way => way.size + if is_onward(@from, way[0]) { 0 } else { longest_detour }) else []
}

// The direction for a boat that's leaving, or is in the way of one that has the right of way.
pub fn Departures.steer(edit self, index: Int, boats: Fleet) -> Point? {
  hull = boats.hulls[index]
  at = hull.at.point()
  if edit @queue.first_where(departure => departure.index == index) is some(own) {
    while own.way.last() is some(next) and (next - at).length() <= 5.0 { _ = own.way.pop() }

    // One that can't get through loses its turn, since it may be trapping the boat that it pushes.
    if own.effort > 2.0 * width_of_a_haunt(hull.kind) { own.way.clear() }
  }

  @queue.retain(departure => not departure.way.is_empty())
  for edit departure in @queue {
    if departure.index == index {
      departure.effort += hull.kind.pace
      return (departure.way[departure.way.size - 1] - at).normalize_or_zero()
    }

    // It moves both aside and ahead of the other, since in a neck there's no room at the side.
    other = boats.hulls[departure.index]
    nearest = departure.way.min_by(place => (place - at).length()) else panic("it has a way")
    if (nearest - at).length() < F64(fleet.berth(hull.kind) + fleet.berth(other.kind) + 2) {
      (aside, ahead) = (at - nearest, at - other.at.point())
      return (aside.normalize_or_zero() + ahead.normalize_or_zero()).normalize_or_zero()
    }
  }

  none
}
