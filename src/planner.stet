// Which build the next console should try.
import ./detour
import ./evidence { Tally, builds_in, builds_remaining, earliest_crash, has_crash_before, total }
import ./findings { Findings }
import ./hunt { Settings }
import ./odds
import ./suspects { Outlook, is_group, reaches }

// In simulated hunts, fewer than this made a poor guess at the rate cost more trials and mistakes.
const crashes_to_know_rate = 6

const trials_per_install = 3

// A hunt as it stands for the console that is claiming a trial.
pub type Situation {
  pub readonly settings: Settings,
  pub readonly findings: Findings,
  pub readonly outlook: Outlook,
  pub readonly rejected: List<Bool>,  // Whether the console rejects each build.
}
  claim @rejected.size == @findings.votes.size
  claim @outlook.suspects.first() is some(leader) and is_group(@findings, leader.first, leader.last)

pub fn Situation.new(
  take settings: Settings,
  take findings: Findings,
  take rejected: List<Bool>,
) -> Situation {
  require rejected.size == findings.votes.size

  // The claims on `lab.claim_trial` call this too, so they wouldn't notice a slip in it.
  claim result.settings == settings and result.findings == findings and result.rejected == rejected
  claim identical(result.outlook, suspects.outlook(settings, findings))

  outlook = suspects.outlook(settings, findings)
  Situation { settings, findings, outlook, rejected }
}

// Whether the console may be handed this build, which has to be one that isn't ruled out.
fn Situation.may_be_handed(self, build: Int) -> Bool {
  @findings.votes[build].allows_trials() and not @rejected[build]
}

// Whether the hunt wants a trial of this build, from any console that doesn't reject it.
pub spec fn would_help(outlook: Outlook, findings: Findings, build: Int) -> Bool {
  if not 0 <= build < findings.votes.size { return false }
  leader = outlook.suspects.first() else return false
  Findings { tallies, votes, .. } = findings
  if outlook.status is :searching {
    // The last remaining build is bad whichever is the culprit, so it doesn't tell them apart.
    return build < builds_remaining(tallies) - 1
      and (votes[build].is_usable() or votes[build].is_in_doubt())
  }

  // The likeliest suspect needs a second word on each build in doubt, and a crash of its own.
  leader.first <= build <= leader.last
    and tallies[build].crashes == 0
    and (votes[build].is_in_doubt() or (build == leader.last and votes[build].is_usable()))
}

// Returns the builds to choose the console's trial from, which are none if it can't help. This does
// no planning, so it's quick.
pub fn Situation.choices(self) -> List<Size> {
  claim if @outlook.status is :searching and @is_dead_end() {
    result.is_empty()
  } else {
    result.is_empty() == every build in 0..@rejected.size {
      @rejected[build] or not would_help(@outlook, @findings, build)
    }
  }

  claim every build in result {
    would_help(@outlook, @findings, build) and not @rejected[build]
  }

  tallies = @findings.tallies
  if @outlook.status is :searching {
    if @is_dead_end() { return [] }
    return builds_in(0, builds_remaining(tallies) - 1).filter(build => @may_be_handed(build))
  }

  // A second word takes one trial and may split the suspect, so it comes before a crash.
  leader = @outlook.suspects[0]
  doubts = leader.doubts(@findings).filter(build => not @rejected[build])
  if not doubts.is_empty() { return doubts }
  last = leader.last
  if tallies[last].crashes == 0 and @may_be_handed(last) { [last] } else { [] }
}

// Whether the culprit is likely to be among builds that the console can't tell apart, so that no
// number of passes of the earlier ones would end the search. Those are the earliest that has
// crashed, and the run just before it that the console may not be handed.
fn Situation.is_dead_end(self) -> Bool {
  // A console is never sent away before a crash, or if it may be handed the build before that.
  claim if result {
    newest = builds_remaining(@findings.tallies) - 1
    @findings.tallies[newest].crashes > 0
      and newest > 0
      and (@rejected[newest - 1] or not @findings.votes[newest - 1].allows_trials())
  }

  crash = earliest_crash(@findings.tallies) else return false
  var first = crash
  while first > 0 and not @may_be_handed(first - 1) { first -= 1 }
  if first == crash { return false }
  together = @outlook.probabilities[first..crash + 1].sum()
  if not reaches(together, @settings.confidence) { return false }

  // At best, the console's passes would rule out every build before `first`. These builds would
  // then hold all of the probability, in the same proportions as now, so a suspect would have
  // `own / together`.
  not @outlook.suspects.any(suspect => {
    if suspect.last < first { return false }

    // A suspect may begin before the run, with builds in doubt that the console could rule out.
    own = @outlook.probabilities[max(suspect.first, first)..suspect.last + 1].sum()
    reaches(own / together, @settings.confidence)
  })
}

// Whether the console should stay on the build that it has installed, which may be outside the
// hunt. It has had `trial_count` trials of that build.
pub fn Situation.should_stay(self, installed: Int, trial_count: Size) -> Bool {
  @outlook.status is :searching
    and trial_count < trials_per_install
    and 0 <= installed < builds_remaining(@findings.tallies)
    and @findings.tallies[installed].crashes == 0
    and @may_be_handed(installed)
}

// Returns the build that the console should try, or none if it has no choices. `running` says how
// many trials of each build are under way.
pub fn Situation.next_build(self, choices: [Size], running: [Size]) -> Size? {
  require running.size == @findings.votes.size
  proved require every build in choices {
    would_help(@outlook, @findings, build) and not @rejected[build]
  }

  claim (result is none) == choices.is_empty()
  claim if result is some(build) {
    build < @rejected.size
      and not @rejected[build]
      and @findings.votes[build].allows_trials()
      and not has_crash_before(@findings.tallies, build)
  }

  // Only a search may leave its choices, for a trial of the last remaining build.
  claim if result is some(build) {
    @outlook.status is :searching or would_help(@outlook, @findings, build)
  }

  is_searching = @outlook.status is :searching
  if not is_searching and choices.size <= 1 { return choices.first() }

  tallies = @findings.tallies
  remaining = builds_remaining(tallies)
  rate = odds.estimated_rate(@settings.crash_rate, tallies)
  gains = expected_gains(@outlook.probabilities[..remaining], running[..remaining], rate)

  // One trial settles a doubt, so consoles spread out over those.
  if not is_searching {
    return choices.max_by(build => (-running[build], gains[build], build))
  }

  // Of two builds that tie, this takes the later, which is likelier to crash.
  best = try choices.max_by(build => (gains[build], build))
  may_be_handed = List.filled_by(remaining, build => @may_be_handed(build))
  build = detour.instead_of(best, tallies, may_be_handed, running, rate) else best
  control_for(build, tallies, may_be_handed, running) else build
}

// Passes say little until a few crashes have shown what the rate is, as the crash may just be rarer
// than was guessed. So until then, a build that is tried again and again shares its trials two to
// one with the newest build that the console may be handed, which is the likeliest to crash.
// Returns that, if it's due and doesn't seem to be broken.
fn control_for(build: Size, tallies: [Tally], may_be_handed: [Bool], running: [Size]) -> Size? {
  claim if result is some(control) { control < may_be_handed.size and may_be_handed[control] }

  seen = total(tallies)
  if seen.crashes >= crashes_to_know_rate { return none }
  control = try may_be_handed.find_last_where(it => it)
  if detour.broken_stretch(control, tallies, may_be_handed) is not none { return none }
  build_trials = tallies[build].runs() + running[build]
  control_trials = tallies[control].runs() + running[control]

  // Until the first crash, the search drifts from build to build, so all of their passes count.
  passes_elsewhere = if seen.crashes == 0 { seen.passes - tallies[control].passes } else { 0 }
  if max(build_trials, passes_elsewhere) >= 2 * (control_trials + 1) { control } else { none }
}

// Returns, for each remaining build, how much a trial of it is expected to say about the culprit
// beyond what the running trials will say. That's the conditional mutual information, in nats.
//
// The running trials can end in very many ways, but all that matters about one is the earliest
// build that crashes. The builds after that are ruled out, and the trials before it all passed. So
// this adds up the gains in each of those cases, weighted by how likely the case is.
fn expected_gains(probabilities: [F64], running: [Size], rate: F64) -> List<F64> {
  // The chance that all of a build's running trials pass, if it's bad.
  all_pass = running.map(trials => (1.0 - rate).powi(trials))

  // The chance that a build is bad, and that the running trials of all earlier builds pass.
  var bad_unseen = List<F64>(), carried = 0.0
  for build, probability in probabilities {
    bad_unseen.push(carried + probability)
    carried = bad_unseen[build] * all_pass[build]
  }

  noise = entropy(rate)
  var gains = List.filled(probabilities.size, 0.0)
  for bound, reached in bad_unseen {
    // The last build stays the bound whether its own trials crash or not.
    case_chance = if bound == gains.size - 1 { reached } else { reached * (1.0 - all_pass[bound]) }
    if case_chance == 0.0 { continue }

    var pass_between = 1.0
    for build in reverse 0..bound {
      pass_between *= all_pass[build]
      bad_chance = bad_unseen[build] * pass_between / reached
      gains[build] += case_chance * (entropy(bad_chance * rate) - bad_chance * noise)
    }
  }

  gains
}

// The uncertainty, in nats, about an event that has this chance.
fn entropy(chance: F64) -> F64 {
  if chance <= 0.0 or chance >= 1.0 { return 0.0 }
  -chance * chance.ln() - (1.0 - chance) * (-chance).log1p()
}
