// Runs many seas from start to finish, and fails if a chart has a gap or a herd was jammed.
// With no arguments it tries the seeds below. Otherwise they're the first and last seeds to try.
import parallel
import /src/story { Story, last_step }
import ./inspection { Findings }

// `guards` is what once went wrong in a seed's sea, if anything did. slow/many_seas.sh runs more
// seeds.
data Trial { seed: Int, guards: Str? = none, is_averaged: Bool = true }

const usual_trials: List<Trial> = [
  Trial { seed: 2 },
  Trial { seed: 3 },
  Trial { seed: 23, guards: "a mother ship circling one end of a hollow that has no way out" },
  Trial { seed: 32, guards: "a leaving launch trapping its elder in a blind creek" },
  Trial { seed: 48, guards: "a follower pushing at a shoal that lies across its trail" },
  Trial { seed: 155, guards: "herds wasting time, and leaving the seiners' contour unfinished" },
  Trial { seed: 179, guards: "mother ships tiring of places that they're only crossing slowly" },
  Trial { seed: 275, guards: "the young wandering off their contour on a flat bed" },
  Trial { seed: 390, guards: "a follower circling the pocket beyond a neck" },
  Trial { seed: 462, guards: "a follower backing against a neck's far side, in its elder's way" },
  Trial { seed: 575, guards: "a skiff refusing the neck that it was pushed through" },
  Trial { seed: 20208, guards: "a seiner pent at the tip of a hollow that it had roamed" },
  Trial { seed: 471, guards: "a sturgeon trawler's elder circling on the spot for decades" },
  Trial { seed: 5293, guards: "a launch circling on the spot for decades" },
  Trial { seed: 20270816, guards: "a mother ship circling on the spot for decades" },
  Trial { seed: -229, guards: "an elder circling on the spot for years" },
  Trial { seed: -214, guards: "a boat circling on the spot for years" },
  Trial { seed: -72, guards: "a boat circling on the spot for years" },

  // The limits on the averages were set for the seas above, and more seas would loosen them.
  Trial { seed: 712, guards: "great ships deadlocking in a strait", is_averaged: false },
  Trial { seed: 882, guards: "a herd with more contour than it can walk", is_averaged: false },
  Trial { seed: 1121, guards: "a herd never going round the great island", is_averaged: false },
]

fn least_contour(sea: Findings) -> Int { sea.contours.min() else panic("there are kinds") }

fn chosen_trials() -> List<Trial> {
  [first, last] =
    Env.args().map(arg => arg.to_int() else panic("a seed is a number")) else return usual_trials

  List.filled_by(last - first + 1, i => Trial { seed: first + i })
}

fn main() -> u8 {
  trials = chosen_trials()
  seas = parallel.map(trials, trial => {
    var tale = Story(trial.seed)
    inspection.watch(edit tale, last_step)
  })

  var faults = List<Text>(), averaged = List<Findings>()
  for i, trial in trials {
    Console.print("seed {trial.seed}: {seas[i]}")
    if trial.is_averaged { averaged.push(seas[i]) }
    hint = if trial.guards is some(mishap) { " (it guards against {mishap})" } else { "" }
    for fault in seas[i].faults() { faults.push("seed {trial.seed}: {fault}{hint}") }
  }

  // The limits on one sea allow for bad luck, so the averages are held closer.
  jam = averaged.sum(sea => sea.longest_jam) / averaged.size
  contour = averaged.sum(sea => least_contour(sea)) / averaged.size
  Console.print("on average, the longest jam is {jam} steps, and the worst contour is {contour}")
  if jam > 400 or contour < 990 { faults.push("an average is past its limit") }

  for fault in faults { Console.print("FAULT {fault}") }
  if faults.is_empty() { 0 } else { 1 }
}
