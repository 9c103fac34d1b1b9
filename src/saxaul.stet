// Saxaul, the shrub that holds the dry seabed. It takes root in the furrows, the oldest first.
import random
import ./field

// The steps that a furrow has to weather before anything can grow in it.
pub const least_age = 2300

// A furrow that was cut one step later is reached this many steps later, so only the oldest are.
const lag = 8

const steps_to_grow = 1100
const least_spacing = 13.0
const chance_to_root = 0.1

// `furrow` is a position in the crust's list of furrows.
pub data Shrub { furrow: Size, cell: Int, rooted_at: Int, vigor: F64 }

pub type Grove {
  pub readonly shrubs: List<Shrub> = [],
  pub readonly cut_at: List<Size> = [],  // The step in which each furrow appeared.
  sown: Size = 0,                        // How many of the furrows have had their chance.
  rng: random.Rng,
}
  claim @sown <= @cut_at.size
  claim every shrub in @shrubs {
    shrub.furrow < @sown and shrub.rooted_at - @cut_at[shrub.furrow] >= least_age
  }
  claim every i in 0..@shrubs.size {
    every j in 0..i { @shrubs[j].furrow < @shrubs[i].furrow }
  }

pub fn Grove.new(take rng: random.Rng) -> Grove { Grove { rng } }

// Called after each step, with the cells of all the furrows so far, in the order they were cut.
pub fn Grove.tend(edit self, furrows: [Int], step: Size) {
  require furrows.size >= @cut_at.size

  claim @cut_at.size == furrows.size
  claim @shrubs.size >= (old @shrubs).size
  claim every i, cut in @cut_at { cut == ((old @cut_at).get(i) else step) }
  claim every i, shrub in @shrubs {
    if i < (old @shrubs).size {
      identical(shrub, (old @shrubs)[i])
    } else {
      shrub.cell == furrows[shrub.furrow] and shrub.rooted_at == step
    }
  }

  while @cut_at.size < furrows.size { @cut_at.push(step) }
  while @sown < @cut_at.size and step - @cut_at[@sown] >= least_age + @cut_at[@sown] * lag {
    cell = furrows[@sown]
    if @rng.chance(chance_to_root) and has_room(@shrubs, cell) {
      @shrubs.push(Shrub { furrow: @sown, cell, rooted_at: step, vigor: 0.6 + 0.4 * @rng.float() })
    }

    @sown += 1
  }
}

fn has_room(shrubs: [Shrub], cell: Int) -> Bool {
  shrubs.all(shrub => (field.center(shrub.cell) - field.center(cell)).length() >= least_spacing)
}

// Its share of the greatest size that saxaul reaches.
pub fn Shrub.size_at(self, step: Int) -> F64 {
  @vigor * min(F64(step - @rooted_at) / F64(steps_to_grow), 1.0).sqrt()
}

test "shrubs root only in the oldest furrows, once those have weathered" {
  var grove = Grove(random.new(1)), furrows = List<Int>()
  for step in 0..3300 {
    // Each step furrows the next 100 cells.
    for _ in 0..100 { furrows.push(furrows.size) }
    grove.tend(furrows, step)
    if step < least_age { expect grove.shrubs.is_empty() }
  }

  expect grove.shrubs.size > 30
  expect grove.shrubs.all(shrub => shrub.cell == shrub.furrow and shrub.cell < 112 * 100)
}

test "a shrub grows from nothing to its full size, and stops" {
  shrub = Shrub { furrow: 0, cell: 0, rooted_at: 100, vigor: 0.75 }
  expect [100, 1200, 9000].map(step => shrub.size_at(step)) == [0.0, 0.75, 0.75]
}
