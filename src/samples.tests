// Findings for the tests of the modules that reason about them.
import ./evidence { Tally }
import ./findings { Findings }
import ./vote { Vote, is_rejection }

// The findings of a hunt in which one console had all of these results.
pub fn one_console(tallies: [Tally]) -> Findings {
  votes = tallies.map(tally => Vote {
    consoles: if tally == Tally {} { 0 } else { 1 },
    rejections: if is_rejection(tally) { 1 } else { 0 },
  })

  Findings { tallies, votes, has_several_consoles: false }
}
