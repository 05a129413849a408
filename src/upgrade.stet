// Brings data that an earlier release saved up to date.
import server/rules
import ./state { BallotKey, State, ballot_key, database }

// The store limits how much one change may write.
const ballots_per_change = 1000

// Gives a ballot to each result that was saved without one. Call it before serving any request,
// since a new result would start a ballot that left the old ones out. If it's cut short, the next
// start does the rest.
pub fn add_missing_ballots() {
  for keys in missing_ballots(database.state()).chunks(ballots_per_change) {
    database.change(rules.no_caller(), (state, _) => state.backfill_ballots(keys))
  }
}

fn missing_ballots(state: State) -> List<BallotKey> {
  var missing = Set<BallotKey>()
  for row in state.trials.all() {
    trial = row.value()
    if trial.report is none or state.is_set_aside(trial) { continue }
    if not state.ballots.has(ballot_key(trial)) { missing.add(ballot_key(trial)) }
  }

  missing.keys()
}
