// Which build the next console should try.
import ./evidence { Tally, has_crash_before, suspect_count, total }
import ./hunt { Settings }
import ./odds
import ./suspects

// In simulated hunts, fewer than this made a poor guess at the rate cost more trials and mistakes.
const crashes_to_know_rate = 6

// Returns the build to try, or none if the hunt needs no more trials. `running` says how many
// trials of each build are under way.
pub fn next_build(settings: Settings, tallies: [Tally], running: [Size]) -> Size? {
  require not tallies.is_empty(), running.size == tallies.size

  claim (result is none) == (suspects.outlook(settings, tallies).status is :found | :stuck)
  claim if result is some(build) {
    build < tallies.size and tallies[build].is_usable() and not has_crash_before(tallies, build)
  }

  // Only a crash of the likeliest suspect's own can confirm it.
  claim {
    outlook = suspects.outlook(settings, tallies)
    if outlook.status is :confirming { result == outlook.suspects[0].last }
  }

  outlook = suspects.outlook(settings, tallies)
  match outlook.status {
    :found | :stuck => none
    :confirming => outlook.suspects[0].last
    :searching => {
      count = suspect_count(tallies)
      rate = odds.estimated_rate(settings.crash_rate, tallies)
      gains = expected_gains(outlook.probabilities[..count], running[..count], rate)

      // The last suspect is bad whichever is the culprit, so there's nothing to learn from it.
      best = best_usable(tallies[..count - 1], gains) else {
        // Only a lone suspect could get here. Tests show that one meets any confidence.
        prove outlook.suspects[0].first == 0 and outlook.suspects[0].last == count - 1
        panic("a search has two suspects, so it has a build that tells them apart")
      }

      control_for(best, tallies, running) else best
    }
  }
}

// Passes say little until a few crashes have shown what the rate is, as the crash may just be rarer
// than was guessed. So until then, a build that is tried again and again shares its trials two to
// one with the newest usable suspect, which is the likeliest to crash. Returns that, if it's due.
fn control_for(build: Size, tallies: [Tally], running: [Size]) -> Size? {
  claim if result is some(control) {
    control < tallies.size
      and tallies[control].is_usable()
      and not has_crash_before(tallies, control)
  }

  seen = total(tallies)
  if seen.crashes >= crashes_to_know_rate { return none }
  control = try tallies[..suspect_count(tallies)].find_last_where(tally => tally.is_usable())
  build_trials = tallies[build].runs() + running[build]
  control_trials = tallies[control].runs() + running[control]

  // Until the first crash, the search drifts from build to build, so all of their passes count.
  passes_elsewhere = if seen.crashes == 0 { seen.passes - tallies[control].passes } else { 0 }
  if max(build_trials, passes_elsewhere) >= 2 * (control_trials + 1) { control } else { none }
}

// Of two builds that tie, this takes the later, which is likelier to crash.
fn best_usable(tallies: [Tally], gains: [F64]) -> Size? {
  claim (result is none) == every tally in tallies { not tally.is_usable() }
  claim if result is some(build) { build < tallies.size and tallies[build].is_usable() }

  var best: Size? = none
  for build, tally in tallies {
    if not tally.is_usable() { continue }
    if best is some(earlier) and gains[earlier] > gains[build] { continue }
    best = build
  }

  best
}

// Returns, for each suspect build, how much a trial of it is expected to say about the culprit
// beyond what the running trials will say. That's the conditional mutual information, in nats.
//
// The running trials can end in very many ways, but all that matters about one is the earliest
// build that crashes. The builds after that are ruled out, and the trials before it all passed. So
// this adds up the gains in each of those cases, weighted by how likely the case is.
fn expected_gains(probabilities: [F64], running: [Size], rate: F64) -> List<F64> {
  // The chance that all of a build's running trials pass, if it's bad.
  all_pass = running.map(trials => (1.0 - rate).powi(trials))

  // The chance that a build is bad, and that the running trials of all earlier builds pass.
  var bad_unseen = List<F64>(), carried = 0.0
  for build, probability in probabilities {
    bad_unseen.push(carried + probability)
    carried = bad_unseen[build] * all_pass[build]
  }

  noise = entropy(rate)
  var gains = List.filled(probabilities.size, 0.0)
  for bound, reached in bad_unseen {
    // The last suspect stays the bound whether its own trials crash or not.
    case_chance = if bound == gains.size - 1 { reached } else { reached * (1.0 - all_pass[bound]) }
    if case_chance == 0.0 { continue }

    var pass_between = 1.0
    for build in reverse 0..bound {
      pass_between *= all_pass[build]
      bad_chance = bad_unseen[build] * pass_between / reached
      gains[build] += case_chance * (entropy(bad_chance * rate) - bad_chance * noise)
    }
  }

  gains
}

// The uncertainty, in nats, about an event that has this chance.
fn entropy(chance: F64) -> F64 {
  if chance <= 0.0 or chance >= 1.0 { return 0.0 }
  -chance * chance.ln() - (1.0 - chance) * (-chance).log1p()
}
