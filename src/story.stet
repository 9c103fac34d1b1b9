// The whole simulation, from the day that the herds set out until the chart is done.
import parallel
import random
import ./boat { Plain }
import ./chart { Sighting }
import ./crust { Crust }
import ./fleet { Fleet }
import ./herd { Herd }
import ./outline { Point }
import ./pasture { Pasture }
import ./saxaul { Grove }
import ./seabed
import ./species { Kind }

pub const last_step = 4500
pub const last_year = 60

pub type Year = Int where 1 <= it <= last_year

pub type Story {
  pub readonly plain: Plain,
  pub readonly grove: Grove,
  pub readonly step: Size = 0,
  pastures: List<Pasture>,  // One for each kind, in order.
  herds: List<Herd>,
}
  claim crust.is_true_to(@plain.crust, @plain.boats.seabed)
  // Every furrow has been dated, and the list runs from the oldest to the newest.
  claim @grove.cut_at.size == @plain.crust.furrows.size
  claim every cut in @grove.cut_at { cut < @step }
  claim every i in 0..@grove.cut_at.size {
    every j in 0..i { @grove.cut_at[j] <= @grove.cut_at[i] }
  }
  // Each shrub stands in the furrow that it names, and no date is in the future.
  claim every shrub in @grove.shrubs {
    @plain.crust.furrows.get(shrub.furrow) == shrub.cell and shrub.rooted_at < @step
  }

pub fn Story.new(seed: Int) -> Story {
  claim result.step == 0
  claim last seabed.invent(seed) returned sea and identical(result.plain.boats.seabed, sea)
  claim every patch in result.plain.crust.patches { patch == crust.Patch {} }

  sea = seabed.invent(seed)
  pastures = parallel.map(Kind.all, kind => Pasture(sea, kind))
  var plain = Plain { boats: Fleet(sea), crust: Crust(), rng: random.stream(seed, 1) }
  var herds = List<Herd>()

  // The great ships have the least choice of ground, so they're placed first.
  for pasture in reverse pastures { herds.append(herd.gather_herds(edit plain, pasture)) }
  Story { plain, grove: Grove(random.stream(seed, 2)), pastures, herds }
}

pub fn Story.advance_to(edit self, step: Int) {
  claim @step == max(step, old @step)
  claim boat.carries_on(old @plain, @plain)

  // Walking is the only way to move a hull or to mark the salt.
  claim never uses Fleet.step except [boat.Boat.walk]
  claim never uses Crust.graze except [boat.Boat.walk]
  claim never uses Fleet.launch

  while @step < step { @take_step() }
}

fn Story.take_step(edit self) {
  claim @step == old @step + 1
  claim boat.carries_on(old @plain, @plain)

  // A furrow's date is the step in which its rust came to be deep enough, and it never changes.
  claim every i, cell in @plain.crust.furrows {
    if (old @plain.crust.patches)[cell].rust < crust.furrow_rust {
      @grove.cut_at[i] == old @step
    } else {
      (old @plain.crust.furrows).get(i) == cell and @grove.cut_at[i] == (old @grove.cut_at)[i]
    }
  }

  move_herds(edit @herds, edit @plain, @pastures)
  @grove.tend(@plain.crust.furrows, @step)
  @step += 1
}

fn move_herds(edit herds: [Herd], edit plain: Plain, pastures: [Pasture]) {
  claim boat.carries_on(old plain, plain)

  for index in 0..herds.size {
    pasture = pastures[Int(herds[index].kind)]
    if herds[index].is_hungry() {
      rivals = rivals_of(herds, index, plain)
      herds[index].seek_fresh_crust(plain, pasture, rivals)
    }

    herds[index].advance(edit plain, pasture)
  }
}

// The ground that other herds of the same kind have claimed.
fn rivals_of(herds: [Herd], index: Int, plain: Plain) -> List<Point> {
  var claims = List<Point>()
  for i, other in herds {
    if i != index and other.kind == herds[index].kind { claims.push(other.claimed_ground(plain)) }
  }

  claims
}

pub fn Story.sightings(self) -> List<Sighting> {
  // Each boat is seen once, where it stands.
  claim result.size == @plain.boats.hulls.size
  claim every i, sighting in result { sighting.hull == @plain.boats.hulls[i] }

  List.filled_by(@plain.boats.hulls.size, index => Sighting {
    hull: @plain.boats.hulls[index],
    heading: @heading_of(index),
  })
}

// The hull of the elder that a film follows. It leads the kind's largest herd, and as no boat joins
// or leaves a herd, it's the same at every step.
pub fn Story.elder_of(self, kind: Kind) -> Int? {
  var largest = 0, elder: Int? = none
  for group in @herds {
    if group.kind == kind and group.members.size > largest {
      (largest, elder) = (group.members.size, group.members[0].boat.index)
    }
  }

  elder
}

fn Story.heading_of(self, index: Int) -> Point {
  for group in @herds {
    if group.members.first_where(member => member.boat.index == index) is some(member) {
      return member.boat.heading
    }
  }

  panic("every hull belongs to a herd")
}

// The year in a step's caption.
pub fn year_of(step: Int) -> Int { 1 + step * (last_year - 1) / last_step }

// The first step whose caption shows a year.
pub fn first_step_of(year: Year) -> Int {
  claim 0 <= result <= last_step and year_of(result) == year
  claim every step in 0..result { year_of(step) < year }

  ((year - 1) * last_step).ceil_div(last_year - 1)
}

// The step that a frame shows, if there are no shots. Frames count from 1. Time gathers speed, so
// that the herds can be watched as they set out.
pub fn step_of_frame(number: Int, count: Int) -> Int {
  require 1 <= number <= count

  claim 0 <= result <= last_step
  claim (result == last_step) == (number == count)

  if number == count { return last_step }
  share = F64(number - 1) / F64(count - 1)
  (F64(last_step) * share * (0.4 + 0.6 * share)).to_int_clamped(0, last_step - 1)
}

// What mustn't happen: a shrub on open salt or in a fresh furrow, or one that has rooted out of
// turn.
pub proof fn shrubs_are_in_old_furrows(tale: Story, i: Int, later: Int) {
  require 0 <= i <= later < tale.grove.shrubs.size

  spec shrub = tale.grove.shrubs[i]
  spec cut = tale.grove.cut_at[shrub.furrow]
  claim tale.plain.crust.patches[shrub.cell].rust >= crust.furrow_rust
  claim tale.step - cut > 2300
  claim cut <= tale.grove.cut_at[tale.grove.shrubs[later].furrow]
}
