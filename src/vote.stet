// Which builds the consoles can run. Each console has one vote on a build, however often it tried.
//
// A console's ballot for a build is the Tally of its own results for it.
import ./evidence { Tally }

// Whether the console whose ballot this is rejects the build.
pub fn is_rejection(ballot: Tally) -> Bool {
  claim result == (2 * ballot.unusable > ballot.passes + ballot.crashes + ballot.unusable)

  ballot.unusable > ballot.runs()
}

// How many consoles have a result for a build, and how many of those reject it.
pub data Vote { consoles: Size = 0, rejections: Size = 0 }
