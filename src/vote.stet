// Which builds the consoles can run. Each console has one vote on a build, however often it tried.
//
// A console's ballot for a build is the Tally of its own results for it.
import ./evidence { Outcome, Tally }

// Whether the console whose ballot this is rejects the build.
pub fn is_rejection(ballot: Tally) -> Bool {
  claim result == (2 * ballot.unusable > ballot.passes + ballot.crashes + ballot.unusable)

  ballot.unusable > ballot.runs()
}

// How many consoles have a result for a build, and how many of those reject it.
pub data Vote { consoles: Size = 0, rejections: Size = 0 }

pub fn Vote.is_usable(self) -> Bool {
  claim result == not (2 * @rejections > @consoles)  // over half of its consoles

  @rejections <= @consoles - @rejections
}

// Whether the build is unusable on just one console's word.
pub fn Vote.is_in_doubt(self) -> Bool {
  claim result == (2 * @rejections > @consoles and @rejections == 1)

  not @is_usable() and @rejections == 1
}

// Whether the build may go to a console that doesn't reject it.
pub fn Vote.allows_trials(self) -> Bool { @is_usable() or @is_in_doubt() }

// What a ballot must never do, wherever its threshold is.
pub proof fn ballot_is_fair(ballot: Tally, outcome: Outcome) {
  require ballot.passes + ballot.crashes + ballot.unusable < 1 << 55  // No count overflows.

  // A console doesn't reject a build if it never complained, or has run it and complained once.
  claim if ballot.unusable == 0 { not is_rejection(ballot) }
  claim if ballot.unusable == 1 and ballot.passes + ballot.crashes > 0 { not is_rejection(ballot) }

  // A console that has only found a build unusable isn't sent to it again.
  claim if ballot.unusable > 0 and ballot.passes + ballot.crashes == 0 { is_rejection(ballot) }

  // Running a build never rejects it, and failing to run it never takes a rejection back.
  claim if is_rejection(ballot.with_outcome(outcome)) != is_rejection(ballot) {
    is_rejection(ballot) == (outcome is not :unusable)
  }
}

// The same for a vote.
pub proof fn vote_is_fair(vote: Vote) {
  // A build isn't blocked if no console rejects it, or if just one does and another can run it.
  claim if vote.rejections == 0 { vote.is_usable() }
  claim if vote.rejections == 1 and vote.consoles > 1 { vote.is_usable() }

  // One console alone never keeps the others from a build.
  claim if vote.rejections <= 1 { vote.allows_trials() }

  // A build is blocked if every console that tried it rejects it, and for all once two have.
  claim if vote.rejections == vote.consoles > 0 { not vote.is_usable() }
  claim if vote.rejections == vote.consoles > 1 { not vote.allows_trials() }
}
