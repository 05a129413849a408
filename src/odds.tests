import ./evidence { Outcome }

const builds = 6

type Position = Int where 0 <= it < builds
type Percent = Int where 1 <= it <= 99

fn tallied(results: [(Position, Outcome)]) -> List<Tally> {
  var tallies = List.filled(builds, Tally {})
  for (build, outcome) in results { tallies[build] = tallies[build].with_outcome(outcome) }
  tallies
}

// A plain model, which takes the results one at a time. For each possible culprit, it predicts the
// next result from the earlier trials of bad builds, and multiplies the predictions together.
fn plain_probabilities(rate: F64, results: [(Position, Outcome)]) -> List<F64> {
  weights = List.filled_by(builds, culprit => {
    var weight = 1.0, crashes = 1.0, trials = 1.0 / rate
    for (build, outcome) in results {
      if outcome is :unusable { continue }
      crash_chance = if build >= culprit { crashes / trials } else { 0.0 }
      weight *= if outcome is :crash { crash_chance } else { 1.0 - crash_chance }
      if build >= culprit { trials += 1.0 }
      if outcome is :crash { crashes += 1.0 }
    }

    weight
  })

  weights.map(weight => weight / weights.sum())
}

test "the probabilities match a plain model" (percent: Percent, results: [(Position, Outcome)]) {
  rate = F64(percent) / 100.0
  expected = plain_probabilities(rate, results)
  for build, probability in probabilities(rate, tallied(results)) {
    expect probability.is_near(expected[build], 1e-9)
  }
}

test "an unusable report moves no probability" (results: [(Position, Outcome)], build: Position) {
  expect probabilities(0.2, tallied(results + [(build, :unusable)]))
    == probabilities(0.2, tallied(results))
}

test "at a rate of one half, a pass halves the odds of its build and the earlier ones" {
  chances = probabilities(0.5, [Tally {}, Tally { passes: 1 }, Tally {}])
  expect chances.map(chance => chance.to_fixed(9)) == ["0.250000000", "0.250000000", "0.500000000"]
}

test "a crash rules out the later builds, and a billion passes rule out nothing" {
  many = 1_000_000_000
  tallies = [Tally { passes: many }, Tally { crashes: many }, Tally {}]
  chances = probabilities(each(0.000001, 0.5, 0.999999), tallies)
  expect chances[0] > 0.0 and chances[1] == 1.0 and chances[2] == 0.0
}

test "the estimated rate starts at the guess, and follows the trials" {
  expect estimated_rate(0.2, [Tally {}, Tally {}]).is_near(0.2, 1e-12)
  expect estimated_rate(0.5, [Tally { passes: 990, crashes: 10 }]).is_near(11.0 / 1002.0, 1e-12)
}
