// The probability that each build is the culprit.
//
// Builds before the culprit never crash, and the culprit and all later builds crash at one rate.
// Before any trial, each build is as likely as any other. The engineer's rate is only rough, so the
// true one has a Beta prior around it, and the probabilities average over every rate. A guess that
// was too high then doesn't make a few passes look conclusive.
import ./evidence { Tally, builds_remaining, has_crash_before, total }
import ./hunt { Chance }

// The engineer's guess weighs as much as having seen this many crashes at that rate.
const guessed_crashes = 1.0

// Enough passes would round a probability down to 0, which has to mean that it's ruled out.
const least_probability = 1e-300

// Returns a probability for each build in `tallies`.
pub fn probabilities(guessed_rate: Chance, tallies: [Tally]) -> List<F64> {
  claim result.size == tallies.size
  claim every build in 0..tallies.size {
    if has_crash_before(tallies, build) { result[build] == 0.0 } else { result[build] > 0.0 }
  }

  remaining = builds_remaining(tallies)
  shares = posterior(rates_by_culprit(guessed_rate, tallies))
  List.filled_by(tallies.size, build => {
    if build >= remaining { return 0.0 }
    if shares[build] > least_probability { shares[build] } else { least_probability }
  })
}

// Returns the best estimate of how often a trial of a bad build crashes.
pub fn estimated_rate(guessed_rate: Chance, tallies: [Tally]) -> F64 {
  rates = rates_by_culprit(guessed_rate, tallies)
  var estimate = 0.0
  for culprit, share in posterior(rates) { estimate += share * rates[culprit].mean() }
  estimate
}

// Unusable reports are no evidence: the answers only depend on the passes and the crashes.
pub proof fn unusable_is_ignored(guessed_rate: Chance, a: [Tally], b: [Tally]) {
  require a.size == b.size
  require every build in 0..a.size {
    a[build].passes == b[build].passes and a[build].crashes == b[build].crashes
  }

  claim if probabilities(guessed_rate, a) returns given_a {
    if probabilities(guessed_rate, b) returns given_b { given_a == given_b }
  }

  claim if estimated_rate(guessed_rate, a) returns given_a {
    if estimated_rate(guessed_rate, b) returns given_b { identical(given_a, given_b) }
  }

  // These three are all that the rates take from the tallies.
  prove builds_remaining(a) == builds_remaining(b)
  prove a.sum(tally => tally.crashes) == b.sum(tally => tally.crashes)
  prove every build in 0..a.size {
    a[build..].sum(tally => tally.passes) == b[build..].sum(tally => tally.passes)
  }

  // So the same numbers go into `exp` and `ln_gamma`, which the prover can't follow.
  prove if rates_by_culprit(guessed_rate, a) returns rates {
    if rates_by_culprit(guessed_rate, b) returns others { identical(rates, others) }
  }
}

// A Beta distribution of the crash rate. Its counts include the engineer's guess.
data Rate { crashes: F64, passes: F64 }

fn Rate.mean(self) -> F64 { @crashes / (@crashes + @passes) }

// The log of the chance of seeing these counts, less a term that only depends on the crashes.
fn Rate.log_likelihood(self) -> F64 { @passes.ln_gamma() - (@crashes + @passes).ln_gamma() }

// Returns, for each remaining build, what the trials would say about the rate if it were the
// culprit. Every crash is then a trial of a bad build, and so is each pass of it or a later one.
fn rates_by_culprit(guessed_rate: Chance, tallies: [Tally]) -> List<Rate> {
  claim result.size == builds_remaining(tallies)
  claim every culprit, rate in result {
    identical(rate.crashes, guessed_crashes + F64(tallies.sum(tally => tally.crashes)))
      and identical(
        rate.passes,
        guessed_crashes * (1.0 - guessed_rate) / guessed_rate
          + F64(tallies[culprit..].sum(tally => tally.passes)),
      )
  }

  guessed_passes = guessed_crashes * (1.0 - guessed_rate) / guessed_rate
  seen = total(tallies)
  crashes = guessed_crashes + F64(seen.crashes)
  var rates = List<Rate>(), passes_from_here: Int = seen.passes
  for culprit, tally in tallies[..builds_remaining(tallies)] {
    invariant rates.size == culprit and passes_from_here == tallies[culprit..].sum(it => it.passes)
    invariant every earlier, rate in rates {
      identical(rate.crashes, crashes)
        and identical(rate.passes, guessed_passes + F64(tallies[earlier..].sum(it => it.passes)))
    }

    rates.push(Rate { crashes, passes: guessed_passes + F64(passes_from_here) })
    passes_from_here -= tally.passes
  }

  rates
}

// Applies Bayes' rule. It works in logs, since a long hunt's likelihoods are too small for a float.
fn posterior(rates: [Rate]) -> List<F64> {
  logs = rates.map(rate => rate.log_likelihood())
  largest = logs.max_by(log => log) else return []
  weights = logs.map(log => (log - largest).exp())
  sum = weights.sum()
  weights.map(weight => weight / sum)
}
