// The salt crust, and the marks that grazing leaves in it. The chart is drawn from this alone.
import ./field
import ./fleet { Fleet, Hull, is_in_berth, unit }
import ./seabed { Seabed }
import ./species { Kind }

// A patch's crust is gone when this much of it has been cropped.
pub const thickness = 1000

// One cell of the crust. `kind` is that of the boat that made it a furrow, or until then, that
// last left rust on it.
pub data Patch { cropped: Int = 0, rust: Int = 0, kind: Kind = :skiff }

// How much a boat crops in one step, and how much rust it sheds, right under its keel.
pub data Bite { crop: u8, rust: u8 }

// A patch is a furrow once it has this much rust.
pub const furrow_rust = 100

pub type Crust {
  pub readonly patches: List<Patch>,
  pub readonly furrows: List<Int> = [],  // Their cells, in the order they were cut.
} where patches.size == field.area
  // The list has every furrow, once, and nothing else.
  claim every cell in @furrows {
    0 <= cell < field.area and @patches[cell].rust >= furrow_rust
  }
  claim every cell in 0..field.area {
    if @patches[cell].rust >= furrow_rust { @furrows.has(cell) }
  }
  claim every i in 0..@furrows.size {
    every j in 0..i { @furrows[j] != @furrows[i] }
  }
  // A color is read as a depth, so a furrow keeps that of the kind that cut it.
  claim every method {
    every cell in 0..field.area {
      (old @patches)[cell].rust < furrow_rust or @patches[cell].kind == (old @patches)[cell].kind
    }
  }

pub fn Crust.new() -> Crust {
  claim every patch in result.patches { patch == Patch {} }
  claim result.furrows.is_empty()

  Crust { patches: List.filled(field.area, Patch {}) }
}

// Whether the middle of a cell is in a hull's berth.
pub spec fn is_under(cell: Int, hull: Hull) -> Bool {
  is_in_berth(cell % field.width * unit + unit / 2, cell / field.width * unit + unit / 2, hull)
}

// Every mark is on ground where the kind whose color it has could have floated.
pub spec fn is_true_to(marks: Crust, sea: Seabed) -> Bool {
  every cell in 0..field.area {
    marks.patches[cell] == Patch {} or sea.depths[cell] > marks.patches[cell].kind.draft
  }
}

// One of the fleet's boats crops a swath as wide as its beam, and leaves rust along its keel.
pub fn Crust.graze(edit self, boats: Fleet, index: Int, bite: Bite) {
  require 0 <= index < boats.hulls.size

  spec grazer = boats.hulls[index]
  claim every cell in 0..field.area {
    @patches[cell] == (old @patches)[cell] or is_under(cell, grazer)
  }

  // No mark ever shows sea where there was land, or deeper water than there was.
  claim every cell in 0..field.area {
    @patches[cell] == (old @patches)[cell] or boats.seabed.depths[cell] > grazer.kind.draft
  }

  claim every cell in 0..field.area {
    @patches[cell].kind == (old @patches)[cell].kind or @patches[cell].kind == grazer.kind
  }

  claim if is_true_to(old self, boats.seabed) { is_true_to(self, boats.seabed) }

  // New furrows go after the old ones, so the list is in the order that they were cut.
  claim (old @furrows).is_prefix_of(@furrows)
  claim every cell in 0..field.area { @patches[cell].rust >= (old @patches)[cell].rust }

  hull = boats.hulls[index]
  swath = hull.kind.reach * unit / 2
  keel = unit + hull.kind.reach * unit / 40
  (column, row) = (Int(hull.at.x) / unit, Int(hull.at.y) / unit)
  span = swath / unit + 1
  for y in row - span..row + span + 1 {
    for x in column - span..column + span + 1 {
      (dx, dy) = (x * unit + unit / 2 - hull.at.x, y * unit + unit / 2 - hull.at.y)
      squared_gap = dx * dx + dy * dy
      if squared_gap >= swath * swath or not field.has(x, y) { continue }

      edit patch = @patches[field.index(x, y)]
      patch.cropped = min(patch.cropped + falloff(bite.crop, squared_gap, swath), thickness)
      rust = falloff(bite.rust, squared_gap, keel)
      if rust > 0 {
        if patch.rust < furrow_rust <= patch.rust + rust { @furrows.push(field.index(x, y)) }
        if patch.rust < furrow_rust { patch.kind = hull.kind }
        patch.rust += rust
      }
    }
  }
}

// The whole amount in the middle, fading smoothly to none at the radius.
fn falloff(amount: Int, squared_gap: Int, radius: Int) -> Int {
  inside = max(radius * radius - squared_gap, 0)
  amount * inside / (radius * radius) * inside / (radius * radius)
}
