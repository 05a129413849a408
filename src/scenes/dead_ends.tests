// Freeing a console whose trials can't end the hunt.
import server/scenarios { anonymous }
import ./helpers {
  claim_from, claim_on, close, conflict_code, exclude, float_at, hundred_builds, leader_of, lift,
  open, refusal, report, restart, run_installed, run_until_refused, status_of, three_builds,
  true_outcome, with_server,
}

with scenarios

// Returns a hunt of builds 1 to 3, in which only other consoles than a can tell 2 from 3.
fn hunt_that_needs_build_2(confidence: Str) -> Text {
  hunt = open(three_builds + `,"confidence":` + confidence)
  for (console, build, outcome) in [("b", 2, "pass"), ("a", 2, "unusable"), ("a", 3, "crash")] {
    _ = run_installed(hunt, console, build, outcome)
  }

  hunt
}

// Returns that hunt once console a has passed build 1 often enough to be at a dead end.
fn hunt_at_dead_end() -> Text {
  hunt = hunt_that_needs_build_2("0.9")
  for _ in 0..2 {
    expect report(claim_from(hunt, "a"), "pass").int_at("build") == 1
  }

  hunt
}

test "a console is freed once the likely suspects are those that it can't tell apart" {
  with_server(() => {
    hunt = hunt_at_dead_end()
    shown = anonymous().get(hunt)
    expect float_at(shown, "suspects.0.probability").is_near(30.0 / 43.0, 1e-9)
    expect float_at(shown, "suspects.1.probability").is_near(10.0 / 43.0, 1e-9)
    expect refusal(hunt, "a") == "nothing_to_run"
    expect conflict_code(claim_on(hunt, "a", 1)) == "nothing_to_run"
    expect status_of(hunt) == "searching"
    expect claim_from(hunt, "c").int_at("build") == 2
  })
}

test "a console goes on if ruling out the earlier builds would end the hunt" {
  with_server(() => {
    hunt = hunt_that_needs_build_2("0.7")
    for _ in 0..3 {
      expect report(claim_from(hunt, "a"), "pass").int_at("build") == 1
    }

    expect status_of(hunt) == "found" and leader_of(hunt) == (3, 3)
    expect float_at(anonymous().get(hunt), "suspects.0.probability").is_near(5.0 / 7.0, 1e-9)
  })
}

test "a console isn't kept for a build that only one that has left can run" {
  with_server(() => {
    hunt = open(hundred_builds)
    _ = run_installed(hunt, "b", 50, "pass")
    _ = run_installed(hunt, "a", 50, "unusable")
    _ = run_until_refused(hunt, ["a"], limit: 29, build => true_outcome(build, culprit: 51))
    expect refusal(hunt, "a") == "nothing_to_run" and status_of(hunt) == "searching"
    _ = exclude(hunt, "console", "b")
    expect status_of(hunt) == "found" and leader_of(hunt) == (50, 51)
  })
}

test "a console at a dead end is told first that it's excluded, or that the hunt is busy or closed" {
  set_time_limit(120s)
  with_server(() => {
    hunt = hunt_at_dead_end()
    expect refusal(hunt, "a") == "nothing_to_run"
    made = exclude(hunt, "console", "a")
    expect refusal(hunt, "a") == "excluded"
    _ = lift(made)
    expect refusal(hunt, "a") == "nothing_to_run"
    for _ in 0..500 { expect claim_from(hunt, "c").status() == 201 }
    refused = claim_from(hunt, "a")
    expect refused.status() == 429 and refused.text_at("error") == "busy"
    _ = close(hunt)
    expect refusal(hunt, "a") == "closed"
  })
}

test "a dead end outlasts a restart, and ends when the console's unusable trial is excluded" {
  with_server(() => {
    hunt = hunt_at_dead_end()
    restart()
    expect refusal(hunt, "a") == "nothing_to_run"
    unusable = anonymous().get("{hunt}/trials?outcome=unusable").text_at("trials.0.id")
    _ = exclude(hunt, "trial", unusable)
    expect claim_from(hunt, "a").int_at("build") == 2
  })
}

// Builds 2 and 3 hold 4/5, and build 3 has exactly three quarters of that.
test "a console is kept if a suspect would only just meet the confidence" {
  with_server(() => {
    expect claim_from(hunt_that_needs_build_2("0.75"), "a").int_at("build") == 1
    expect refusal(hunt_that_needs_build_2("0.76"), "a") == "nothing_to_run"
  })
}
