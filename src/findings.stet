// All that a hunt's status depends on, besides its settings.
import ./evidence { Tally }
import ./vote { Vote }

// Each list has an item for each of the hunt's builds, oldest first.
pub data Findings { tallies: List<Tally>, votes: List<Vote> }
  where not tallies.is_empty() and votes.size == tallies.size
