// Divides splits into runs, and orders those.
import ./xors { run_size }

// Whether the runs have each of these splits, and no others.
pub spec fn covers(runs: [u16], from: Int, to: Int) -> Bool {
  lie_within(runs, from, to) and every split in from..to { include(runs, split) }
}

pub spec fn lie_within(runs: [u16], from: Int, to: Int) -> Bool {
  every run in runs { from <= run <= to - run_size }
}

pub spec fn include(runs: [u16], split: Int) -> Bool {
  any run in runs { run <= split < run + run_size }
}

// Runs that cover exactly these splits, or none if there are too few. The last two may overlap.
pub fn runs_between(from: Size, to: Size) -> List<u16> {
  claim result.is_empty() == (to - from < run_size)
  claim result.is_empty() or covers(result, from, to)

  if to - from < run_size { return [] }
  runs = List.filled_by(
    (to - from).ceil_div(run_size),
    k => u16(min(from + k * run_size, to - run_size)),
  )
  prove every split in from..to { include(runs, split) } by {
    prove runs[(split - from) / run_size] <= split < runs[(split - from) / run_size] + run_size
  }

  runs
}

// Nearby runs have much the same values, so this orders them by steps of the golden ratio. However
// many have been searched, they're then spread evenly.
pub fn scattered(runs: [u16]) -> List<u16> {
  claim result.size == runs.size
  claim every run in result { runs.has(run) }
  claim every run in runs { result.has(run) }

  var step: Size = runs.size * 618 / 1000
  while step.gcd(runs.size) != 1 { step += 1 }

  var order = copy runs, at = 0
  for k in 0..runs.size {
    invariant at >= runs.size or at == position(k, step, runs.size)
    invariant every j in 0..k { order[j] == runs[position(j, step, runs.size)] }

    order[k] = runs[at]
    at += step
    at -= runs.size * Int(at >= runs.size)
    proof next_position(k, step, runs.size)
  }

  prove every place in 0..runs.size { order.has(runs[place]) } by {
    prove order[steps_to(place, step, runs.size)] == runs[place]
  }

  order
}

// Where this many steps around a ring end.
spec fn position(steps: Int, step: Int, size: Int) -> Int {
  opaque

  claim if steps >= 0 and step >= 0 and size > 0 { 0 <= result < size }
  claim if steps == 0 { result == 0 }

  if size > 0 { steps * step % size } else { 0 }
}

proof fn next_position(steps: Int, step: Int, size: Int) {
  require steps >= 0, step >= 0, size > 0
  claim position(steps + 1, step, size) == (position(steps, step, size) + step) % size
}

// A step that shares no factor with the ring's size gets to every place.
spec fn steps_to(place: Int, step: Size, size: Size) -> Int {
  opaque

  require 0 <= place < size, step.gcd(size) == 1
  claim 0 <= result < size and position(result, step, size) == place

  found = bezout(step, size)
  prove step.gcd(size) % found.divisor == 0
  prove found.x * step + found.y * size == 1
  laps = (place * found.x).floor_div(size)
  steps = place * found.x - laps * size
  prove place * (found.x * step + found.y * size) == place
  proof division_is_unique(steps * step, size, -place * found.y - laps * step, place)
  steps
}

spec data Bezout { divisor: Int, x: Int, y: Int }

// Euclid's algorithm.
spec fn bezout(a: Int, b: Int) -> Bezout {
  require a >= 0, b > 0
  claim 0 < result.divisor <= b and result.x * a + result.y * b == result.divisor
  claim a % result.divisor == 0 and b % result.divisor == 0
  decreases a

  if a == 0 { return Bezout { divisor: b, x: 0, y: 1 } }
  Bezout { divisor, x, y } = bezout(b % a, a)
  proof division_is_unique(b, divisor, b / a * (a / divisor) + b % a / divisor, 0)
  Bezout { divisor, x: y - b / a * x, y: x }
}
