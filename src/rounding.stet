// Keeps rounding from deciding a tie between suspects, or whether one meets the confidence.
part of suspects

// A probability may be this fraction of itself too low, just through rounding.
const rounding_allowance = 1e-9

// Whether a probability is at least `level`, or so near that rounding may account for the gap.
pub fn reaches(probability: F64, level: F64) -> Bool {
  probability > level * (1.0 - rounding_allowance)
}

// Raises each probability that only rounding may keep below another, or below the confidence. Exact
// comparisons then give the right order and status, and the report agrees with them.
fn leveled(suspects: [Suspect], confidence: Chance) -> List<Suspect> {
  proved require every suspect in suspects { 0.0 < suspect.probability <= 1.0 }

  claim result.size == suspects.size
  claim every at, suspect in result {
    suspect.first == suspects[at].first
      and suspect.last == suspects[at].last
      and allows_for_rounding(suspect.probability, suspects[at].probability, confidence)
      and 0.0 < suspect.probability <= 1.0
  }

  // Most neighbors are equal, so dropping those first makes the sort quicker. That matters, since
  // other writes wait for this whenever a console asks for a trial.
  var levels = suspects.map(suspect => suspect.probability)
  levels.dedup()
  levels.sort_by(level => level)
  suspects.map(suspect => {
    // `own` reaches every level up to itself, then any that are only just above it, and no more. So
    // a binary search finds where those end, and the last of them is the highest that it ties with.
    own = suspect.probability
    highest_tie = levels[levels.partition_point(level => reaches(own, level)) - 1]
    Suspect { ..suspect, probability: raised(own, highest_tie, confidence) }
  })
}

// Returns the highest of `own`, `tie` and the confidence that `own` reaches.
fn raised(own: F64, tie: F64, confidence: Chance) -> F64 {
  // The proof of `leveled` needs this.
  claim if own > 0.0 { allows_for_rounding(result, own, confidence) }

  highest = if tie > own and reaches(own, tie) { tie } else { own }
  if confidence > highest and reaches(own, confidence) { confidence } else { highest }
}

// Whether `shown` is `sum`, or under one part in a billion more, and meets the confidence if `sum`
// is that near to it. It has its own copy of the allowance, so that a slip in the constant above
// fails the proofs.
spec fn allows_for_rounding(shown: F64, sum: F64, confidence: F64) -> Bool {
  (shown == sum or shown > sum > shown * (1.0 - 1e-9))
    and if sum > confidence * (1.0 - 1e-9) { shown >= confidence }
}
