// Runs many seas from start to finish, and fails if a chart has a gap or a herd was jammed.
// With no arguments it tries the seeds below. Otherwise they're the first and last seeds to try.
import parallel
import /src/story { Story, last_step }
import ./inspection { Findings }

// Two seeds, whatever they give, and then some that once went wrong. slow/many_seas.sh runs more.
const usual_seeds: List<Int> = [
  2, 3, 23, 32, 48, 155, 179, 275, 390, 462, 575, 20208, 20270816, 5293, 471, -229, -214, -72,
]

fn least_contour(sea: Findings) -> Int { sea.contours.min() else panic("there are kinds") }

fn chosen_seeds() -> List<Int> {
  [first, last] =
    Env.args().map(arg => arg.to_int() else panic("a seed is a number")) else return usual_seeds

  List.filled_by(last - first + 1, i => first + i)
}

fn main() -> u8 {
  seeds = chosen_seeds()
  seas = parallel.map(seeds, seed => {
    var tale = Story(seed)
    inspection.watch(edit tale, last_step)
  })

  var faults = List<Text>()
  for i, sea in seas {
    Console.print("seed {seeds[i]}: {sea}")
    for fault in sea.faults() { faults.push("seed {seeds[i]}: {fault}") }
  }

  // The limits on one sea allow for bad luck, so the averages are held closer.
  jam = seas.sum(sea => sea.longest_jam) / seas.size
  contour = seas.sum(sea => least_contour(sea)) / seas.size
  Console.print("on average, the longest jam is {jam} steps, and the worst contour is {contour}")
  if jam > 400 or contour < 990 { faults.push("an average is past its limit") }

  for fault in faults { Console.print("FAULT {fault}") }
  if faults.is_empty() { 0 } else { 1 }
}
