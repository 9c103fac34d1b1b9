// How one kind of boat feels the missing water: where it could float, and where only just.
import ./field
import ./fleet
import ./outline { Point, point }
import ./seabed { Seabed }
import ./species { Kind }

// `slack` is how many cells a boat could still move toward the shoals before its keel would touch.
// It's below zero in any creek that's too narrow for two boats to pass, so herds keep out of those.
pub type Pasture { pub readonly kind: Kind, slack: List<F64> }

// The cells that a boat can walk to from the first of them, nearest first, on a coarse lattice.
// Each is reached from the one at the position `previous`.
pub type Survey { pub readonly cells: List<Int>, previous: List<Int> }

// The least slack in a neck that one boat can squeeze through.
pub const tightest_neck = -2.0

// The cells from one place in a survey to the next.
pub const lattice = 3

const least_slack = 0.8

pub fn Pasture.new(sea: Seabed, kind: Kind) -> Pasture {
  elbow_room = F64(fleet.berth(kind) + 1)
  to_shoal = field.distances(cell => sea.depths[cell] <= kind.draft)
  to_fairway = field.distances(cell => to_shoal[cell] >= 2.0 * elbow_room)
  slack = List.filled_by(field.area, cell => {
    if to_fairway[cell] == 0.0 {
      to_shoal[cell] - elbow_room
    } else {
      elbow_room - to_fairway[cell]
    }
  })

  Pasture { kind, slack: field.blurred(slack, 1) }
}

pub fn Pasture.slack_at(self, at: Point) -> F64 {
  corner = at - 0.5
  share = corner - corner.map(n => n.floor())
  cell = field.cell_at(corner)
  upper = @slack[cell] * (1.0 - share.x) + @slack[cell + 1] * share.x
  lower = @slack[cell + field.width] * (1.0 - share.x) + @slack[cell + field.width + 1] * share.x
  upper * (1.0 - share.y) + lower * share.y
}

// The direction that leads away from the nearest shoal.
pub fn Pasture.seaward(self, at: Point) -> Point {
  (east, south) = (point(2, 0), point(0, 2))
  slope = point(
    @slack_at(at + east) - @slack_at(at - east),
    @slack_at(at + south) - @slack_at(at - south),
  )

  slope.normalize() else point(1, 0)
}

// The direction along the shoal. Every boat keeps it on the same side, so none meet head on.
pub fn Pasture.alongshore(self, at: Point) -> Point { @seaward(at).perpendicular() }

// Whether the water here would just have cleared the keel.
pub fn Pasture.is_grazing(self, cell: Int) -> Bool {
  least_slack <= @slack[cell] < least_slack + 2.0
}

// The grazing that lies on the lattice.
pub fn Pasture.grazing(self) -> List<Int> {
  var cells = List<Int>()
  for y in 0..field.height by lattice {
    for x in 0..field.width by lattice {
      if @is_grazing(field.index(x, y)) { cells.push(field.index(x, y)) }
    }
  }

  cells
}

// Searches outward from a place, as far as `range` cells of walking.
pub fn Pasture.survey(self, from: Point, range: Int) -> Survey {
  survey_where(from, range, cell => @slack[cell] >= least_slack)
}

// The same, over just the cells that pass a test, none of which may be at the plain's edge.
pub fn survey_where(from: Point, range: Int, is_open: fn(Int) -> Bool) -> Survey {
  start = field.cell_at((from / F64(lattice)).map(n => n.round()) * F64(lattice))
  var cells: List<Int> = [start], previous: List<Int> = [0]
  var is_seen = List.filled(field.area, false), done = 0
  is_seen[start] = true
  for _ in 0..range / lattice {
    frontier = cells.size
    for at in done..frontier {
      for offset in [1, field.width, -1, -field.width] {
        next = cells[at] + offset * lattice
        if is_seen[next] or not is_open(next) { continue }
        is_seen[next] = true
        cells.push(next)
        previous.push(at)
      }
    }

    done = frontier
  }

  Survey { cells, previous }
}

// The way from one of the survey's cells back to where it began.
pub fn Survey.way_back(self, from: Int) -> List<Point> {
  var way: List<Point> = [field.center(@cells[from])], at = from
  while at != 0 {
    at = @previous[at]
    way.push(field.center(@cells[at]))
  }

  way
}

// Whether a boat could walk straight from one place to another.
pub fn Pasture.is_clear(self, from: Point, to: Point) -> Bool { @keeps_slack(from, to, 0.0) }

// The same, but it may have to squeeze through a neck that's a little too narrow to graze in.
pub fn Pasture.is_passable(self, from: Point, to: Point) -> Bool {
  @keeps_slack(from, to, tightest_neck)
}

fn Pasture.keeps_slack(self, from: Point, to: Point, least: F64) -> Bool {
  pieces = ((to - from).length() / F64(lattice)).to_int_clamped()
  for piece in 1..=pieces {
    if @slack_at(from.mix(to, F64(piece) / F64(pieces))) < least { return false }
  }

  true
}
