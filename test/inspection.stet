// Watches a story from start to finish, and measures how well it went. It judges by the seabed's
// own depths, and asks nothing of the pastures or the herds.
import /src/crust { Patch }
import /src/field
import /src/fleet { Hull }
import /src/outline { Point }
import /src/species { Kind }
import /src/story { Story }

// Shares are in thousandths.
pub data Findings {
  longest_stay: Int,  // In steps, as StayWatch times them.
  longest_jam: Int,
  contours: List<Int>,    // For each kind, the share of its depth's contour that its furrows show.
  on_contour: Int,        // The least share of any kind's furrows that lie near its own contour.
  shore: Int,             // The share of the shore that's within 15 cells of a furrow.
  widest_shore_gap: Int,  // The most cells from any part of the shore, or a harbor, to a furrow.
}

// The limits that every sea has to meet. Every jam is a stay, so one limit covers both.
pub fn Findings.faults(self) -> List<Text> {
  var faults = List<Text>()
  if @longest_stay > 700 {
    faults.push("a boat stayed in one place for {@longest_stay} steps")
  }

  if @contours.any(share => share < 900) { faults.push("contours are only {@contours}") }
  if @on_contour < 950 {
    faults.push("only {@on_contour} of a trail is on its contour")
  }

  if @shore < 980 { faults.push("only {@shore} of the shore is shown") }
  if @widest_shore_gap > 25 { faults.push("the shore has a gap of {@widest_shore_gap}") }
  faults
}

const steps_between_looks = 10

// This doesn't use the crust's own number, so that a slip there can't pass a faint chart.
pub fn is_furrow(patch: Patch) -> Bool { patch.rust >= 100 }

// Runs a story on as far as a step.
pub fn watch(edit tale: Story, last_step: Int) -> Findings {
  var stays = StayWatch()
  stays.look(tale.plain.boats.hulls, tale.step)
  while tale.step < last_step {
    tale.advance_to(min(tale.step + steps_between_looks, last_step))
    stays.look(tale.plain.boats.hulls, tale.step)
  }

  (sea, patches) = (tale.plain.boats.seabed, tale.plain.crust.patches)
  furrows = cells_where(cell => is_furrow(patches[cell]))
  var contours = List<Int>(), on_contour = 1000
  for kind in Kind.all {
    to_trail = field.distances(cell => is_furrow(patches[cell]) and patches[cell].kind == kind)
    contours.push(
      share(open_contour(sea.depths, kind), cell => to_trail[cell] < F64(kind.reach + 10))
    )
    trail = furrows.filter(cell => patches[cell].kind == kind)

    // This is in cells, since on a steep bed there are meters of water under a big ship's middle.
    to_shoal = field.distances(cell => sea.depths[cell] <= kind.draft)
    on_contour = min(on_contour, share(trail, cell => to_shoal[cell] < F64(fleet.berth(kind) + 20)))
  }

  to_furrow = field.distances(cell => is_furrow(patches[cell]))
  shore = edge_of(cell => sea.depths[cell] > 0)
  landmarks = shore + sea.harbors.map(harbor => field.cell_at(harbor))
  Findings {
    longest_stay: stays.longest_stay,
    longest_jam: stays.longest_jam,
    contours,
    on_contour,
    shore: share(shore, cell => to_furrow[cell] < 15.0),
    widest_shore_gap: landmarks.map(cell => to_furrow[cell].ceil().to_int_clamped()).max() else 0,
  }
}

// Times how long the boats keep to one place, in two ways. A stay lasts while all of a boat's
// places are within two berths' widths of one another, so it finds any ring within one width of its
// middle. A jam is the closer kind of stay, which ends once the boat is one width from where it
// began.
pub type StayWatch {
  tracks: List<Track> = [],  // One for each hull.
  pub readonly longest_stay: Int = 0,
  pub readonly longest_jam: Int = 0,
}

data Look { at: Point, step: Int }

// The looks of a boat's present stay, and the one at which its present jam began.
data Track { stay: List<Look>, jam: Look }

pub fn StayWatch.new() -> StayWatch { StayWatch {} }

pub fn StayWatch.look(edit self, hulls: [Hull], step: Int) {
  for i, hull in hulls {
    (now, width) = (Look { at: hull.at.point(), step }, F64(2 * fleet.berth(hull.kind)))
    if i == @tracks.size { @tracks.push(Track { stay: [], jam: now }) }
    edit track = @tracks[i]
    if track.stay.find_last_where(look => (look.at - now.at).length() > 2.0 * width) is some(far) {
      track.stay.remove_range(0, far + 1)
    }

    track.stay.push(now)
    if (now.at - track.jam.at).length() > width { track.jam = now }
    @longest_stay = max(@longest_stay, step - track.stay[0].step)
    @longest_jam = max(@longest_jam, step - track.jam.step)
  }
}

// The line where a kind's keel would touch, but for two parts that NOTES.md lets off: creeks too
// narrow for two such boats to pass, and hollows too small to feed a herd.
pub fn open_contour(depths: [Int], kind: Kind) -> List<Int> {
  berth = fleet.berth(kind)
  room = F64(2 * berth + 3)
  to_shoal = field.distances(cell => depths[cell] <= kind.draft)
  is_open = without_specks(to_shoal.map(distance => distance >= room), 4 * berth * berth)
  to_open = field.distances(cell => is_open[cell])
  edge_of(cell => depths[cell] > kind.draft).filter(cell => to_open[cell] <= room + 1.0)
}

// Keeps the connected groups that have at least `least` cells.
fn without_specks(take is_unseen: List<Bool>, least: Int) -> List<Bool> {
  var is_kept = List.filled(field.area, false)
  for start in 0..field.area {
    if not is_unseen[start] { continue }
    var group: List<Int> = [start], done = 0
    is_unseen[start] = false
    while done < group.size {
      for cell in field.neighbors(group[done]) {
        if replace(edit is_unseen[cell], false) { group.push(cell) }
      }

      done += 1
    }

    for cell in group { is_kept[cell] = group.size >= least }
  }

  is_kept
}

fn cells_where(passes: fn(Int) -> Bool) -> List<Int> {
  List.filled_by(field.area, cell => cell).filter(cell => passes(cell))
}

// The cells of a region that lie beside one that's outside it.
pub fn edge_of(is_inside: fn(Int) -> Bool) -> List<Int> {
  cells_where(cell => is_inside(cell) and field.neighbors(cell).any(next => not is_inside(next)))
}

// No cells at all count as a share of none, so that nothing passes for being empty.
fn share(cells: [Int], passes: fn(Int) -> Bool) -> Int {
  cells.count(cell => passes(cell)) * 1000 / max(cells.size, 1)
}
