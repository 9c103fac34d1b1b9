// Finds out where the elders will go, so that a view can follow one smoothly. It runs a story of
// its own, ahead of the one that's drawn.
import ./camera { grain }
import ./fleet { Spot }
import ./species { Kind }
import ./story { Story }

// A boat swerves and starts from one step to the next, which would shake the whole picture. So its
// place is averaged over this many steps before and after, with the nearest counting most.
const steadying = 9

// The sea is only invented once a shot asks about it.
pub type Scout { seed: Int, tale: Story? = none }

// For each kind, where its elder is at each step. A kind that doesn't live in the sea has no
// places.
pub type Paths { by_kind: List<List<Spot>> }

pub fn Scout.new(seed: Int) -> Scout { Scout { seed } }

pub fn Scout.finds(edit self, kind: Kind) -> Bool {
  if @tale is none { @tale = Story(@seed) }
  @tale?.elder_of(kind) is not none
}

// Watches for long enough to follow any elder that was found, as far as a step.
pub fn Scout.watch(take self, last_step: Int) -> Paths {
  var by_kind = List.filled(Kind.all.size, List<Spot>())
  var tale = take @tale else return Paths { by_kind }
  elders = Kind.all.map(kind => tale.elder_of(kind))
  for step in 0..=last_step + steadying {
    tale.advance_to(step)
    for i, elder in elders {
      if elder is some(index) { by_kind[i].push(tale.plain.boats.hulls[index].at) }
    }
  }

  Paths { by_kind }
}

// The point to center a view on, in grains.
pub fn Paths.center(self, kind: Kind, step: Int) -> (Int, Int) {
  path = @by_kind[Int(kind)]
  (steadied(step, at => path[at].x), steadied(step, at => path[at].y))
}

fn steadied(step: Int, place: fn(Int) -> Int) -> Int {
  var total = 0
  for at in step - steadying..=step + steadying {
    // Before the story begins, the path is its own reflection, so the view starts right on the
    // boat.
    here = if at < 0 { 2 * place(0) - place(-at) } else { place(at) }
    total += here * (steadying + 1 - (at - step).abs())
  }

  total * (grain / fleet.unit) / ((steadying + 1) * (steadying + 1))
}
