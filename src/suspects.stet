// Who the suspects are, and whether the evidence is enough to name one.
import ./evidence { Tally, builds_in, builds_remaining, has_crash_before }
import ./findings { Findings }
import ./hunt { Chance, Settings }
import ./odds

part rounding

// One build, or a run of builds that no trial can tell apart. Only a trial of a build itself can
// tell it from the next one, so every build of a run but the last is unusable.
pub data Suspect { first: Size, last: Size, probability: F64 }

// Returns the suspect's builds that lack a second word.
pub fn Suspect.doubts(self, findings: Findings) -> List<Size> {
  require @first <= @last < findings.votes.size

  claim every build in result { @first <= build <= @last }
  claim every build in @first..=@last { result.has(build) == findings.lacks_second_word(build) }

  builds_in(@first, @last + 1).filter(build => findings.lacks_second_word(build))
}

// - `searching`: no suspect is likely enough yet.
// - `confirming`: one is, but it has yet to crash, or it needs a second word and another console
//   has claimed a trial.
// - `stuck`: one is, but it can't be confirmed, since all of its builds are unusable.
// - `found`: one is, and it has crashed.
pub type Status = searching | confirming | stuck | found

pub data Outlook {
  probabilities: List<F64>,  // by build
  suspects: List<Suspect>,   // the likeliest first
  status: Status,
}

// Whether the builds from `first` to `last` are all suspects, can't be told apart, and can be told
// from the suspects on either side.
pub spec fn is_group(findings: Findings, first: Int, last: Int) -> Bool {
  Findings { tallies, votes, .. } = findings
  0 <= first <= last < tallies.size
    and not has_crash_before(tallies, last)
    and (every build in first..last { not votes[build].is_usable() })
    and (first == 0 or votes[first - 1].is_usable())
    and (votes[last].is_usable() or tallies[last].crashes > 0 or last == tallies.size - 1)
}

// Whether each build is in exactly one of the suspects, or in none if a crash has ruled it out.
pub spec fn lists_each_once(suspects: [Suspect], tallies: [Tally]) -> Bool {
  every build in 0..tallies.size {
    times_listed(suspects, build) == if has_crash_before(tallies, build) { 0 } else { 1 }
  }
}

spec fn times_listed(suspects: [Suspect], build: Int) -> Int {
  suspects.count(suspect => suspect.first <= build <= suspect.last)
}

// Whether the suspect's probability is the sum of its builds', allowing for rounding, which can
// also take that just past 1.
pub spec fn adds_up(suspect: Suspect, probabilities: [F64], confidence: F64) -> Bool {
  opaque
  suspect.first <= suspect.last < probabilities.size
    and allows_for_rounding(suspect.probability, builds_sum(suspect, probabilities), confidence)
}

spec fn builds_sum(suspect: Suspect, probabilities: [F64]) -> F64 {
  if not suspect.first <= suspect.last < probabilities.size { return 0.0 }
  min(probabilities[suspect.first..suspect.last + 1].sum(), 1.0)
}

// Whether the likeliest come first, and the later of two that tie.
pub spec fn is_ranked(suspects: [Suspect]) -> Bool {
  every behind in 0..suspects.size {
    every ahead in 0..behind {
      suspects[ahead].probability > suspects[behind].probability
        or (suspects[ahead].probability == suspects[behind].probability
          and suspects[ahead].last > suspects[behind].last)
    }
  }
}

// Whether `status` is the one for a hunt whose likeliest suspect is `leader`.
pub spec fn is_status(
  status: Status,
  leader: Suspect,
  findings: Findings,
  confidence: F64,
) -> Bool {
  Findings { tallies, votes, .. } = findings
  if leader.last >= tallies.size { return false }
  is_likely = leader.probability >= confidence
  has_crashed = any build in leader.first..=leader.last { tallies[build].crashes > 0 }
  can_be_run = any build in leader.first..=leader.last { votes[build].is_usable() }
  is_waiting = findings.has_several_consoles and any build in leader.first..=leader.last {
    votes[build].is_in_doubt() and tallies[build].crashes == 0
  }

  match status {
    :searching => not is_likely
    :confirming => is_likely and (is_waiting or (not has_crashed and can_be_run))
    :stuck => is_likely
      and not is_waiting
      and not can_be_run
      and every tally in tallies { tally.crashes == 0 }
    :found => is_likely and not is_waiting and has_crashed
  }
}

pub fn outlook(settings: Settings, findings: Findings) -> Outlook {
  claim result.probabilities.size == findings.tallies.size and not result.suspects.is_empty()
  claim every suspect in result.suspects { is_group(findings, suspect.first, suspect.last) }
  claim lists_each_once(result.suspects, findings.tallies)
  claim result.probabilities == odds.probabilities(settings.crash_rate, findings.tallies)
  claim every suspect in result.suspects {
    adds_up(suspect, result.probabilities, settings.confidence) and 0.0 < suspect.probability <= 1.0
  }

  claim is_ranked(result.suspects)
  claim is_status(result.status, result.suspects[0], findings, settings.confidence)

  probabilities = odds.probabilities(settings.crash_rate, findings.tallies)

  // Of two that tie, the later is first, since it's nearer to a crash.
  suspects = leveled(grouped(findings, probabilities), settings.confidence)
    .sorted_by(suspect => (-suspect.probability, -suspect.last))
  status = status_of(suspects[0], findings, settings.confidence)
  Outlook { probabilities, suspects, status }
}

// Returns the suspects in the order of their builds.
fn grouped(findings: Findings, probabilities: [F64]) -> List<Suspect> {
  proved require probabilities.size == findings.tallies.size
  proved require every build in 0..probabilities.size {
    has_crash_before(findings.tallies, build) or probabilities[build] > 0.0
  }

  claim every suspect in result { is_group(findings, suspect.first, suspect.last) }
  claim lists_each_once(result, findings.tallies)
  claim every suspect in result {
    suspect.probability == builds_sum(suspect, probabilities) and 0.0 < suspect.probability <= 1.0
  }

  claim every later in 0..result.size {
    every earlier in 0..later { result[earlier].last < result[later].last }
  }

  Findings { tallies, votes, .. } = findings
  count = builds_remaining(tallies)
  var suspects = List<Suspect>(), first = 0
  for last in 0..count {
    invariant every build in 0..tallies.size {
      times_listed(suspects, build) == if build < first { 1 } else { 0 }
    }

    invariant first <= last and (first == 0 or first == count or votes[first - 1].is_usable())

    // The run so far is all unusable, so `last` can't be told from it.
    invariant every build in first..last { not votes[build].is_usable() }

    if not votes[last].is_usable() and last < count - 1 { continue }

    // Rounding can take a sum just past 1.
    probability = min(probabilities[first..last + 1].sum(), 1.0)
    proof sum_is_positive(probabilities[first..last + 1])
    suspects.push(Suspect { first, last, probability })
    first = last + 1
  }

  suspects
}

proof fn sum_is_positive(terms: [F64]) {
  require terms.size > 0, every term in terms { term > 0.0 }

  claim terms.sum() > 0.0

  if terms.size > 1 { sum_is_positive(terms[..terms.size - 1]) }
}

// Passes alone can make a suspect likely, but they do that too if the consoles can't reproduce the
// crash at all. So the leader's last build has to crash as well.
fn status_of(leader: Suspect, findings: Findings, confidence: Chance) -> Status {
  if leader.probability < confidence { return :searching }

  // A lab with one console has nobody to wait for.
  if findings.has_several_consoles and not leader.doubts(findings).is_empty() { return :confirming }
  if findings.tallies[leader.last].crashes > 0 { return :found }
  if findings.votes[leader.last].is_usable() { :confirming } else { :stuck }
}
