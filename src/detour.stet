// Keeps a search from trying a long run of unusable builds one by one.
//
// This only guesses which builds will run, so that the planner can choose. A guess is no evidence.
// `may_be_handed` has an item for each remaining build, which says whether the console may have it.
import ./evidence { Tally, builds_in }

// Fewer than this in a row are common where builds just fail here and there.
const neighbors_in_run = 4

// A build has passed often enough once a bad one should have crashed this many times.
const missed_crashes = 5.0

// Returns the builds around this one, if they seem to be broken, up to the nearest on each side
// that has run and that the console may be handed. They're from the first number up to, but not
// including, the second.
pub fn broken_stretch(build: Size, tallies: [Tally], may_be_handed: [Bool]) -> (Size, Size)? {
  require build < may_be_handed.size <= tallies.size

  claim if result is some((first, end)) {
    first <= build < end <= may_be_handed.size
      and (first == 0 or may_be_handed[first - 1])
      and (end == may_be_handed.size or may_be_handed[end])
  }

  // A console that may be handed every remaining build takes no detour.
  claim if may_be_handed.all(it => it) { result is none }

  works =
    List.filled_by(may_be_handed.size, other => may_be_handed[other] and tallies[other].runs() > 0)
  if works[build] { return none }
  first = works[..build].find_last_where(it => it).map(before => before + 1) else 0
  end = works[build..].find_where(it => it).map(distance => build + distance) else works.size
  var in_a_row = 0
  for other in first..end {
    in_a_row = if may_be_handed[other] { 0 } else { in_a_row + 1 }
    if in_a_row == neighbors_in_run { return (first, end) }
  }

  none
}

// Returns the build to try in place of `wanted`, if that is in a broken stretch. It works from the
// outside in, since the inside may take a trial of every build, and a few trials around it can show
// that it isn't needed.
pub fn instead_of(
  wanted: Size,
  tallies: [Tally],
  may_be_handed: [Bool],
  running: [Size],
  rate: F64,
) -> Size? {
  require wanted < may_be_handed.size <= tallies.size, running.size == tallies.size

  claim if result is some(build) { build < may_be_handed.size and may_be_handed[build] }
  claim if may_be_handed.all(it => it) { result is none }

  (first, end) = try broken_stretch(wanted, tallies, may_be_handed)
  builds = builds_in(first, end)
  known_run = builds.filter(build => not may_be_handed[build])
  idle = builds.filter(build => may_be_handed[build] and running[build] == 0)

  // Find where the run begins and ends.
  at_ends = idle.filter(build => not known_run[0] <= build <= known_run[known_run.size - 1])
  if middle_of_widest_gap(at_ends) is some(build) { return build }

  // The culprit is only inside if the build after the run is bad, and the one before it is good.
  if end < may_be_handed.size and tallies[end].crashes == 0 { return end }
  if first > 0 and F64(tallies[first - 1].passes + running[first - 1]) * rate < missed_crashes {
    return first - 1
  }

  // It may be two runs, with usable builds between them.
  middle_of_widest_gap(idle)
}

// Returns the middle of the longest row of neighbors among these builds, which are in order. Ties
// go to the later build.
fn middle_of_widest_gap(builds: [Size]) -> Size? {
  claim if result is some(build) { builds.has(build) }

  var middle: Size? = none, widest = 0, width = 0
  for at, build in builds {
    width = if at > 0 and builds[at - 1] == build - 1 { width + 1 } else { 1 }
    if width >= widest { (middle, widest) = (builds[at - (width - 1) / 2], width) }
  }

  middle
}
