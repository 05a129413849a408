import ./hunt { Hunt, Settings }

const start = Moment.epoch()

// Has one hunt, "h", of builds 11 to 14.
fn new_state() -> State {
  settings = Settings { title: "Wake", first_build: 11, last_build: 14, crash_rate: 0.3 }
  var state = State {}
  state.hunts.insert("h", Hunt { settings, opened_at: start })
  state
}

test "a hunt that is full of running trials takes more once they expire" {
  var state = new_state()
  for n in 0..max_running { _ = claim_trial(edit state, "t{n}", "h", "bench", start) }
  expect claim_trial(edit state, "t", "h", "bench", start + 1h - 1ms) fails error.Error {
    status: 429,
    ..,
  }

  expect claim_trial(edit state, "t", "h", "bench", start + 1h).expires_at == start + 2h
}
