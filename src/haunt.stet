// Notices when a boat has kept to one place for too long, whatever holds it there: a bay that its
// lane runs round, a crowd, or a tangle in its elder's trail. It asks only where the boat has been.
import ./field
import ./fleet
import ./outline { Point, point }
import ./pasture { lattice }
import ./species { Kind }

// The ground that one boat has lately kept to.
pub type Haunt {
  kind: Kind,
  steps: Int = 0,
  here: Point? = none,        // Where it was at the latest look.
  earlier: List<Point> = [],  // Where it was at those before, as far back as they're all near here.
}

// Where a boat has to get to, to be out of its haunt.
pub data Exit {
  from: Point,          // The middle of the haunt.
  distance: F64,        // How far from there it means to go.
  least_distance: F64,  // What it will settle for, in a hollow that has no room for that.
}

// A search for a way out may follow any look, so a look at every step would be slow.
const steps_between_looks = 20

// A mother ship in a crowd may need as long again to get away, and no boat may stay for over 700.
const looks_to_tire = 340 / steps_between_looks

// One that has come most of the way across its haunt may only be slow, and is left to graze longer.
const looks_to_tire_while_crossing = 400 / steps_between_looks
const most_of_the_way = 0.6

// A small boat can walk a ring this many cells across, and still seem to circle on the spot.
const least_width = 48.0

// Ground that's two berths wide counts as one place, and this has a cell to spare on each side.
fn width_of_a_place(kind: Kind) -> F64 { F64(4 * fleet.berth(kind) + 2) }

pub fn width(kind: Kind) -> F64 { max(width_of_a_place(kind), least_width) }

// Whether a boat that had only these cells to walk on could never move on.
pub fn is_one_place(cells: [Int], kind: Kind) -> Bool {
  cells.all(a => {
    cells.all(b => (field.center(a) - field.center(b)).length() <= width_of_a_place(kind))
  })
}

pub fn Haunt.new(kind: Kind) -> Haunt { Haunt { kind } }

// Counts one step, and returns whether it's time for a look, as it is on the first.
pub fn Haunt.count_step(edit self) -> Bool {
  @steps += 1
  @steps % steps_between_looks == 1
}

// Records where the boat is, and forgets the places that it has left behind.
pub fn Haunt.look(edit self, at: Point) {
  if replace(edit @here, at) is some(before) { @earlier.push(before) }
  if @earlier.find_last_where(place => (place - at).length() > width(@kind)) is some(far) {
    @earlier.remove_range(0, far + 1)
  }
}

pub fn Haunt.is_tiresome(self) -> Bool {
  (some(first), some(here)) = (@earlier.first(), @here) else return false
  is_crossing = (first - here).length() > most_of_the_way * width(@kind)
  @earlier.size >= if is_crossing { looks_to_tire_while_crossing } else { looks_to_tire }
}

// A boat aims for a little more than its haunt's width, by the least that a survey can measure. In
// a hollow that's too small for that, one that roams all of it is left there. But one that's pent
// in a part of it settles for getting to another part.
pub fn Haunt.exit(self) -> Exit {
  distance = width(@kind) + F64(lattice)
  lately = @earlier.last_items(looks_to_tire)
  if not is_one_place(lately.map(place => field.cell_at(place)), @kind) {
    return Exit { from: middle_of(@earlier), distance, least_distance: distance }
  }

  // If most of its time here was spent before that, it says nothing of where it's now pent.
  pen = if @earlier.size > 2 * lately.size { lately } else { @earlier[..] }
  Exit { from: middle_of(pen), distance, least_distance: width_of_a_place(@kind) / 2.0 }
}

fn middle_of(places: [Point]) -> Point {
  var total = point(0, 0)
  for place in places { total += place }
  total / F64(places.size)
}
