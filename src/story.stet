// The whole simulation, from the day that the herds set out until the chart is done.
import parallel
import random
import ./boat { Plain }
import ./chart { Sighting }
import ./crust { Crust }
import ./fleet { Fleet }
import ./herd { Herd }
import ./outline { Point }
import ./pasture { Pasture }
import ./saxaul { Grove }
import ./seabed
import ./species { Kind }

pub const last_step = 4500

pub type Story {
  pub readonly plain: Plain,
  pub readonly grove: Grove,
  pub readonly step: Int = 0,
  pastures: List<Pasture>,  // One for each kind, in order.
  herds: List<Herd>,
}

pub fn Story.new(seed: Int) -> Story {
  sea = seabed.invent(seed)
  pastures = parallel.map(Kind.all, kind => Pasture(sea, kind))
  var plain = Plain { boats: Fleet(sea), crust: Crust(), rng: random.stream(seed, 1) }
  var herds = List<Herd>()

  // The great ships have the least choice of ground, so they're placed first.
  for pasture in reverse pastures { herds.append(herd.gather_herds(edit plain, pasture)) }
  Story { plain, grove: Grove(random.stream(seed, 2)), pastures, herds }
}

pub fn Story.advance_to(edit self, step: Int) {
  while @step < step {
    for index in 0..@herds.size {
      pasture = @pastures[Int(@herds[index].kind)]
      if @herds[index].is_hungry() {
        rivals = @rivals_of(index)
        @herds[index].seek_fresh_crust(@plain, pasture, rivals)
      }

      @herds[index].advance(edit @plain, pasture)
    }

    @grove.tend(@plain.crust.furrows, @step)
    @step += 1
  }
}

// The ground that other herds of the same kind have claimed.
fn Story.rivals_of(self, index: Int) -> List<Point> {
  var claims = List<Point>()
  for i, other in @herds {
    if i != index and other.kind == @herds[index].kind { claims.push(other.claimed_ground(@plain)) }
  }

  claims
}

pub fn Story.sightings(self) -> List<Sighting> {
  @herds.flat_map(group => group.members.map(member => Sighting {
    hull: @plain.boats.hulls[member.boat.index],
    heading: member.boat.heading,
  }))
}

// The step that a frame shows. Frames count from 1. Time gathers speed, so that the herds can be
// watched as they set out.
pub fn step_of_frame(number: Int, count: Int) -> Int {
  require 1 <= number <= count

  if number == count { return last_step }
  share = F64(number - 1) / F64(count - 1)
  (F64(last_step) * share * (0.4 + 0.6 * share)).to_int_clamped(0, last_step - 1)
}
