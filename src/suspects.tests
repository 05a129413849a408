import ./samples { one_console }

const untried = Tally {}
const broken = Tally { unusable: 1 }
const crashed = Tally { crashes: 1 }
const well_tried = Tally { passes: 100 }

fn outlook_of(tallies: [Tally], confidence: Chance = 0.95, crash_rate: Chance = 0.5) -> Outlook {
  last_build = tallies.size
  outlook(
    Settings { title: "Wake", first_build: 1, last_build, crash_rate, confidence },
    one_console(tallies),
  )
}

fn runs(tallies: [Tally]) -> List<(Int, Int)> {
  outlook_of(tallies).suspects.map(suspect => (Int(suspect.first), Int(suspect.last)))
}

test "an unusable build is reported with the next one" {
  expect runs([untried, broken, broken, untried, untried]) == [(1, 3), (4, 4), (0, 0)]
  expect outlook_of([untried, broken, broken, untried, untried]).suspects[0].probability
    .is_near(0.6, 1e-12)
}

test "a run ends at the earliest crash, or at the end of the range" {
  expect runs([broken, Tally { crashes: 1, unusable: 2 }, untried]) == [(0, 1)]
  expect runs([untried, broken, broken]) == [(1, 2), (0, 0)]
}

test "with one console, a build is unusable only while most of its trials say so" {
  expect runs([Tally { passes: 1, unusable: 1 }, crashed]) == [(1, 1), (0, 0)]
  expect runs([Tally { passes: 1, unusable: 2 }, crashed]) == [(0, 1)]
}

test "a suspect is found once it is likely enough and has crashed" {
  expect outlook_of([Tally { passes: 1 }, crashed]).status is :searching
  expect outlook_of([well_tried, untried]).status is :confirming
  expect outlook_of([well_tried, crashed]).status is :found
  expect outlook_of([well_tried, broken, crashed]).status is :found
  expect outlook_of([crashed, untried]).status is :found
}

test "a suspect that just meets the hunt's confidence is likely enough" {
  expect outlook_of([untried, crashed], confidence: 0.5).status is :found
  expect outlook_of([untried, crashed], confidence: 0.500001).status is :searching
  expect outlook_of([untried, untried], confidence: 0.5).status is :confirming
}

test "if a low confidence is met by two suspects, the likelier decides the status" {
  expect outlook_of([broken, untried, crashed], confidence: 0.25).status is :confirming
}

test "a long run isn't blamed for a later build's crash" {
  expect outlook_of(List.filled(98, broken) + [untried, crashed]).status is :confirming
}

test "a hunt is stuck if its likeliest builds can't be run" {
  expect outlook_of([broken, broken]).status is :stuck
  expect outlook_of([well_tried, broken]).status is :stuck
}

test "the suspects are ranked, and share all of the probability" (counts: [(u8, Bool, u8)]) {
  tallies = counts.map(((passes, has_crashed, unusable)) => {
    Tally { passes, crashes: if has_crashed { 1 } else { 0 }, unusable }
  })

  chances = outlook_of(tallies + [untried]).suspects.map(suspect => suspect.probability)
  expect chances.sum().is_near(1.0, 1e-9)
  expect chances.all(chance => 0.0 < chance <= 1.0)
  for at in 1..chances.size { expect chances[at - 1] >= chances[at] }
}

// Returns whole numbers in just the proportions of the builds' probabilities, for a guess of one
// crash in `one_in` trials. Only the last build may have crashed.
fn exact_weights(tallies: [Tally], one_in: Int) -> List<Int> {
  divisors = List.filled_by(tallies.size, culprit => {
    passes = one_in - 1 + tallies[culprit..].sum(tally => tally.passes)
    var divisor = 1
    for crash in 0..=tallies[tallies.size - 1].crashes { divisor *= passes + crash }
    divisor
  })

  var common = 1
  for divisor in divisors { common *= divisor }
  divisors.map(divisor => common / divisor)
}

// Each of the first three builds is unusable, or has passed up to six times.
test "the order and the status are those of exact arithmetic, in every small hunt" {
  (one_in, last) = (each(2, 4, 10, 100), each(untried, crashed, Tally { passes: 3 }))
  rate = 1.0 / F64(one_in)
  kinds = [broken] + List.filled_by(7, passes => Tally { passes })
  for n in 0..8 * 8 * 8 {
    tallies = [kinds[n % 8], kinds[n / 8 % 8], kinds[n / 64], last]
    weights = exact_weights(tallies, one_in)
    ranked = outlook_of(tallies, crash_rate: rate).suspects
      .map(suspect => (weights[suspect.first..suspect.last + 1].sum(), suspect.last))
    expect ranked.reversed().is_sorted()
    if ranked.size == 1 { continue }

    exact = F64(ranked[0].0) / F64(weights.sum())
    expect outlook_of(tallies, exact, rate).status is not :searching
    expect outlook_of(tallies, exact * (1.0 + 1.001e-9), rate).status is :searching
  }
}
