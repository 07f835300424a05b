// Forecasts the work of a sweep, so that turning.stet can choose a side without sweeping them all.
part of sweep

// A sample that's too large is cut into this many runs, and every other one is kept. Frontiers stay
// with their neighbors, because those are the ones that they'll merge with.
const sample_runs = 16

// A line that shares its layers takes no memory, and only has to be counted.
const shared_line_cost = 0.25

// Guesses how many nodes a sweep would make, from a sample of its frontiers. It's only fit for
// comparing one side of a puzzle with another, and is better the more of them the sample holds.
pub fn forecast_cost(puzzle: Puzzle, sample_size: Int) -> F64 {
  require sample_size >= sample_runs * sample_runs

  (lookahead, dots) = (Lookahead.of(puzzle), puzzle.grid.dots_per_line())

  // Each frontier in the sample stands for `weight` of them. That fades over about two lines, since
  // those that were kept come to reach most of what the others would have.
  var sweeper = Sweeper.new(puzzle, min_part_size: sample_size), weight = 1.0, cost = 0.0
  fading = 1.0 - 1.0 / F64(2 * dots)
  for line in 0..=puzzle.grid.length() {
    is_shared = line >= 2 and [line - 2, line - 1, line].all(near => is_blank(puzzle, near))
    for place in 0..dots {
      sweeper.cross(Dot.of(puzzle, line, place), lookahead)
      sweeper.layers.clear()
      weight = weight.pow(fading)
      cost += F64(sweeper.frontiers.size) * weight * if is_shared { shared_line_cost } else { 1.0 }
      if sweeper.frontiers.size > sample_size {
        sweeper.frontiers = halved(sweeper.frontiers, first: (line + place) % 2)
        weight *= 2.0
      }
    }
  }

  cost
}

// The memory that a forecast takes. A sample can double before it's halved.
pub fn bytes_to_forecast(puzzle: Puzzle, sample_size: Int) -> Int {
  Lookahead.bytes_for(puzzle) + 2 * sample_size * (bytes_per_sampled + margin_per_sampled)
}

// A sampled frontier has a node, and is listed by the sweeper, by one of its parts and by `halved`.
const bytes_per_sampled = branches_bytes + 3 * frontier_bytes

// Those lists have spare room.
const margin_per_sampled = 16

fn halved(frontiers: [Frontier], first: Int) -> List<Frontier> {
  run_size = frontiers.size.ceil_div(sample_runs)
  var kept = List<Frontier>()
  for run in first..sample_runs by 2 { kept.extend(frontiers.chunk_up_to(run, run_size)) }

  // The frontier that has drawn nothing may be the only one to get past a wall of zeros.
  if frontiers.has(frontier.start) { kept.push_unique(frontier.start) }
  kept
}
