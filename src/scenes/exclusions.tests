// Setting a trial or a console aside, and lifting that.
import json
import tasks
import server/scenarios { Reply, anonymous, move_clock }
import /src/evidence { Tally }
import /src/views
import ./helpers {
  claim_from, close, easy_hunt, exclude, exclude_trial, found_by_one_console, leader_of, lift,
  lift_by_id, one_build, open, paged, refusal, report, restart, standings_of, status_of, two_builds,
  with_server,
}

with scenarios

test "an excluded crash counts for nothing until that is lifted, and stays on record" {
  with_server(() => {
    hunt = open(two_builds)
    trial = claim_from(hunt, "a")
    expect trial.int_at("build") == 1 and trial.json_at("set_aside") == "false"
    _ = report(trial, "crash")
    before = anonymous().get(hunt)
    expect before.text_at("status") == "found"

    made = exclude_trial(hunt, trial, "The power dipped")
    expect made.status() == 201 and "/hunts/{made.text_at("hunt")}" == hunt
    expect made.text_at("trial") == trial.text_at("id") and made.json_at("console") == "null"
    expect made.text_at("reason") == "The power dipped"
    expect made.is_time_near("made_at", 0s) and made.json_at("lifted_at") == "null"

    shown = anonymous().get(hunt)
    expect shown.text_at("status") == "searching" and shown.json_at("earliest_crash") == "null"
    expect [0, 1].all(rank => shown.json_at("suspects.{rank}.probability") == "0.5")
    expect shown.json_at("estimated_crash_rate") == "0.5"
    expect shown.json_at("results") == json.encode(Tally {})
    expect shown.int_at("results_set_aside") == 1

    listed = anonymous().get("{hunt}/trials")
    expect listed.text_at("trials.0.outcome") == "crash"
    expect listed.json_at("trials.0.set_aside") == "true"
    again = report(trial, "crash")
    expect again.status() == 200 and again.body == listed.json_at("trials.0")
    expect report(trial, "pass").status() == 409
    expect anonymous().get(hunt).body == shown.body

    move_clock(1m)
    lifted = lift(made)
    expect lifted.status() == 200 and anonymous().get(hunt).body == before.body
    expect lifted.is_time_near("made_at", -1m) and lifted.is_time_near("lifted_at", 0s)
    move_clock(1m)
    expect lift(made).status() == 200 and lift(made).body == lifted.body
    expect anonymous().get(hunt).body == before.body
    expect lift_by_id("unknown").status() == 404
  })
}

test "exclusions are listed oldest first, and lifting an old one again leaves a newer one standing" {
  with_server(() => {
    (hunt, other) = (open(one_build), open(one_build))
    _ = exclude_trial(other, claim_from(other))
    trial = report(claim_from(hunt), "crash")
    first = lift(exclude_trial(hunt, trial, "One"))
    second = exclude_trial(hunt, trial, "Two")
    expect lift(first).status() == 200 and status_of(hunt) == "confirming"
    expect anonymous().get("{hunt}/exclusions").json_at("exclusions")
      == "[{first.body},{second.body}]"
    expect paged(hunt, "exclusions", "reason") == ["One", "Two"]
    expect anonymous().get("/hunts/unknown/exclusions").status() == 404
  })
}

test "an exclusion needs a reason, and just one trial or console of its own hunt" {
  with_server(() => {
    hunt = open(one_build)
    (trial, foreign) = (claim_from(hunt, "a"), claim_from(open(one_build), "b"))
    for body in [
      json.object()
        .put("trial", trial.text_at("id"))
        .put("console", "a")
        .put("reason", "Both")
        .finish(),
      `{"reason":"Neither"}`,
      `{"trial":null,"console":null,"reason":"Neither"}`,
      `{"console":"a"}`,
      `{"console":"a","reason":""}`,
      `{"console":"","reason":"No name"}`,
    ] {
      expect anonymous().post("{hunt}/exclusions", body).status() == 400
    }

    expect exclude(hunt, "console", "a", "é".repeat(501)).status() == 400
    for name in ["A", "b"] { expect exclude(hunt, "console", name).status() == 404 }
    for id in [foreign.text_at("id"), "", "x".repeat(60_000)] {
      expect exclude(hunt, "trial", id).status() == 404
    }

    expect exclude("/hunts/unknown", "console", "a").status() == 404
    expect anonymous().get("{hunt}/exclusions").body == `{"exclusions":[],"next":null}`
    expect exclude(hunt, "console", "a", "é".repeat(500)).status() == 201
  })
}

test "a repaired build is tried again once its rejections are excluded" {
  with_server(() => {
    hunt = open(one_build)
    trials = ["a", "b"].map(console => claim_from(hunt, console))
    for trial in trials { _ = report(trial, "unusable") }
    expect status_of(hunt) == "stuck" and refusal(hunt, "c") == "stuck"
    for trial in trials { expect exclude_trial(hunt, trial).status() == 201 }
    if each(false, true) { restart() }
    expect standings_of(hunt) == [(true, false)] and status_of(hunt) == "confirming"
    expect report(claim_from(hunt, "a"), "crash").int_at("build") == 7
    expect status_of(hunt) == "found"
  })
}

test "a running trial that is excluded isn't waited for, and doesn't make a second console" {
  with_server(() => {
    hunt = found_by_one_console()
    trial = claim_from(hunt, "b")
    _ = exclude_trial(hunt, trial)
    expect status_of(hunt) == "found" and anonymous().get(hunt).int_at("running") == 0
    expect anonymous().get(hunt).int_at("results_set_aside") == 0
    expect report(trial, "pass").json_at("set_aside") == "true"
    expect leader_of(hunt) == (1, 2) and anonymous().get(hunt).int_at("results_set_aside") == 1
  })
}

test "an excluded console gets no trial, and its late result only counts once that is lifted" {
  with_server(() => {
    hunt = open(one_build)
    (sound, faulty) = (claim_from(hunt, "a"), claim_from(hunt, "b"))
    _ = report(sound, "pass")
    made = exclude(hunt, "console", "b")
    expect made.text_at("console") == "b" and made.json_at("trial") == "null"
    expect anonymous().get(hunt).int_at("running") == 0 and refusal(hunt, "b") == "excluded"
    expect claim_from(open(one_build), "b").status() == 201
    expect report(faulty, "crash").status() == 200
    if each(false, true) { restart() }
    shown = anonymous().get(hunt)
    expect shown.text_at("status") == "confirming" and shown.int_at("results_set_aside") == 1
    expect shown.json_at("results") == json.encode(Tally { passes: 1 })
    _ = lift(made)
    expect status_of(hunt) == "found"
    expect anonymous().get(hunt).json_at("results") == json.encode(Tally { passes: 1, crashes: 1 })
  })
}

test "a trial and its console may both be excluded, and it counts once both are lifted" {
  with_server(() => {
    hunt = open(one_build)
    trial = report(claim_from(hunt, "a"), "crash")
    (of_trial, of_console) =
      (exclude_trial(hunt, trial, "One"), exclude(hunt, "console", "a", "Two"))
    expect anonymous().get(hunt).int_at("results_set_aside") == 1
    for again in [exclude_trial(hunt, trial), exclude(hunt, "console", "a")] {
      expect again.status() == 409 and again.text_at("error") == "already_excluded"
    }

    _ = lift(of_console)
    expect status_of(hunt) == "confirming" and claim_from(hunt, "a").int_at("build") == 7
    _ = lift(of_trial)
    expect status_of(hunt) == "found"
    anew = exclude_trial(hunt, trial, "Three")
    expect anew.status() == 201 and anew.text_at("id") != of_trial.text_at("id")
    expect paged(hunt, "exclusions", "reason") == ["One", "Two", "Three"]
    listed = anonymous().get("{hunt}/exclusions")
    expect [0, 1, 2].filter(n => listed.json_at("exclusions.{n}.lifted_at") == "null") == [2]
  })
}

test "an excluded console isn't waited for, and a closed hunt stays closed" {
  with_server(() => {
    hunt = found_by_one_console()
    expect claim_from(hunt, "b").int_at("build") == 1 and status_of(hunt) == "confirming"
    made = exclude(hunt, "console", "b")
    expect status_of(hunt) == "found" and leader_of(hunt) == (1, 2)
    expect refusal(hunt, "b") == "excluded"
    closed_at = close(hunt).text_at("closed_at")
    expect refusal(hunt, "b") == "closed"
    expect lift(made).status() == 200 and status_of(hunt) == "confirming"
    expect exclude(hunt, "console", "a").status() == 201
    expect anonymous().get(hunt).text_at("closed_at") == closed_at
  })
}

// Returns a hunt in which console b has crashed, found a build unusable and has a trial running.
fn hunt_with_faulty_console() -> (Text, Reply) {
  hunt = open(easy_hunt)
  trials = List.filled_by(3, _ => claim_from(hunt, "b"))
  _ = report(trials[0], "crash")
  _ = report(trials[1], "unusable")
  (hunt, trials[2])
}

fn standing_count(hunt: Str) -> Int {
  listed = json.decode<List<views.ExclusionView>>(
    anonymous().get("{hunt}/exclusions").json_at("exclusions")
  )
  listed.count(exclusion => exclusion.lifted_at is none)
}

test "whatever fails, an exclusion or a lift takes effect whole or not at all" {
  set_time_limit(120s)
  with_server(() => {
    (hunt, _) = hunt_with_faulty_console()
    counted = anonymous().get(hunt).body
    made = exclude(hunt, "console", "b")
    set_aside = anonymous().get(hunt).body
    if each(false, true) {
      reply = simulate(() => lift(made))
      if reply.end is :status(200) { expect standing_count(hunt) == 0 }
    } else {
      _ = lift(made)
      reply = simulate(() => exclude(hunt, "console", "b"))
      if reply.end is :status(201) { expect standing_count(hunt) == 1 }
    }

    expect anonymous().get(hunt).body == if standing_count(hunt) == 1 { set_aside } else { counted }
  })
}

test "two engineers exclude a console as it reports and claims, and just one of them succeeds" {
  with_server(() => {
    (hunt, running) = hunt_with_faulty_console()
    replies = simulate(only: [], () => tasks.map_index(4, n => match n {
      0 => report(running, "pass")
      1 => claim_from(hunt, "b")
      else => exclude(hunt, "console", "b")
    }))

    expect replies[0].status() == 200
    expect replies[2..].map(reply => reply.status()).sorted() == [201, 409]
    has_claimed = replies[1].status() == 201
    made = if replies[2].status() == 201 { replies[2] } else { replies[3] }

    // Ids are in the order of their changes.
    if has_claimed {
      expect replies[1].text_at("id") < made.text_at("id")
    } else {
      expect replies[1].text_at("error") == "excluded"
    }

    shown = anonymous().get(hunt)
    expect shown.json_at("results") == json.encode(Tally {})
    expect shown.int_at("results_set_aside") == 3 and shown.int_at("running") == 0

    lifts = simulate(only: [], () => tasks.map_index(2, _ => lift(made).body))
    expect lifts[0] == lifts[1]
    restored = anonymous().get(hunt)
    expect restored.json_at("results") == `{"passes":1,"crashes":1,"unusable":1}`
    expect restored.int_at("running") == if has_claimed { 1 } else { 0 }
  })
}
