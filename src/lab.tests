import json
import random
import ./hunt { Hunt, Settings }
import ./views

const start = Moment.epoch()

// Has one hunt, "h", of builds 11 to 14.
fn new_state() -> State {
  settings = Settings { title: "Wake", first_build: 11, last_build: 14, crash_rate: 0.3 }
  var state = State {}
  state.hunts.insert("h", Hunt { settings, opened_at: start })
  state
}

test "a hunt that is full of running trials takes more once they expire" {
  var state = new_state()
  for n in 0..max_running { _ = claim_trial(edit state, "t{n}", "h", "bench", start) }
  expect claim_trial(edit state, "t", "h", "bench", start + 1h - 1ms) fails error.Error {
    status: 429,
    ..,
  }

  expect claim_trial(edit state, "t", "h", "bench", start + 1h).expires_at == start + 2h
}

// Returns the hunt's report once trials that were all running at once have these outcomes, which
// arrive in the given order.
fn report_after(outcomes: [Outcome], order: [Int]) -> Text {
  var state = new_state()
  for n in 0..outcomes.size { _ = claim_trial(edit state, "t{n}", "h", "bench", start) }
  for n in order { _ = record_result(edit state, "t{n}", outcomes[n], start) }
  json.encode(views.hunt_report(state, "h", 4, start))
}

test "the report is the same however the results are shuffled or repeated" (
  given: [Outcome],
  seed: u64,
) {
  outcomes = given.first_items(30)
  in_order = List.filled_by(outcomes.size, n => n)
  var shuffled = in_order + in_order, rng = random.new(seed)
  rng.shuffle(edit shuffled)
  expect report_after(outcomes, shuffled) == report_after(outcomes, in_order)
}
