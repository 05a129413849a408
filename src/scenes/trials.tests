// Claiming a trial, and reporting its result.
import json
import tasks
import server/scenarios { anonymous, move_clock }
import /src/evidence { Tally }
import ./helpers {
  claim_from, easy_hunt, one_build, open, refusal, report, report_by_id, two_builds, with_server,
}

with scenarios

test "a console is told which build to try" {
  with_server(() => {
    hunt = open(easy_hunt)
    trial = claim_from(hunt)
    expect trial.status() == 201
    expect trial.int_at("build") == 300 and trial.text_at("console") == "bench-1"
    expect claim_from("/hunts/unknown").status() == 404
    expect anonymous().post("{hunt}/trials", `{"console":""}`).status() == 400
  })
}

test "a console's name has at most 100 characters" {
  with_server(() => {
    hunt = open(two_builds)
    expect claim_from(hunt, "é".repeat(100)).status() == 201
    expect claim_from(hunt, "é".repeat(101)).status() == 400
  })
}

test "a trial shows when it was claimed, expires and was reported" {
  with_server(() => {
    hunt = open(easy_hunt + `,"trial_seconds":60`)
    trial = claim_from(hunt)
    expect "/hunts/{trial.text_at("hunt")}" == hunt
    expect trial.json_at("outcome") == "null" and trial.json_at("reported_at") == "null"
    move_clock(10s)
    reported = report(trial, "pass")
    expect reported.is_time_near("claimed_at", -10s) and reported.is_time_near("expires_at", 50s)
    expect reported.is_time_near("reported_at", 0s)
  })
}

test "consoles that ask at the same time are spread over the range" {
  with_server(() => {
    hunt = open(easy_hunt)
    builds = simulate(only: [], () => tasks.map_index(3, _ => claim_from(hunt).int_at("build")))
    expect builds.sorted() == [200, 300, 400]
  })
}

test "one hunt's trials don't steer another's" {
  with_server(() => {
    (earlier, later) = (open(easy_hunt), open(easy_hunt))
    expect claim_from(later).int_at("build") == 300
    expect claim_from(earlier).int_at("build") == 300
  })
}

test "a silent console's build is handed out again once its time is up" {
  with_server(() => {
    hunt = open(easy_hunt + `,"trial_seconds":60`)
    expect claim_from(hunt).int_at("build") == 300
    move_clock(59s)
    expect claim_from(hunt).int_at("build") != 300
    move_clock(61s)
    expect claim_from(hunt).int_at("build") == 300
  })
}

test "each kind of result steers the next trial" {
  with_server(() => {
    hunt = open(easy_hunt)
    (outcome, next_build) = each(("crash", 200), ("pass", 400), ("unusable", 299))
    reply = report(claim_from(hunt), outcome)
    expect reply.status() == 200 and reply.text_at("outcome") == outcome
    expect claim_from(hunt).int_at("build") == next_build
  })
}

test "a hunt that is found or stuck hands out no more trials" {
  with_server(() => {
    hunt = open(one_build)
    (outcome, code) = each(("crash", "found"), ("unusable", "stuck"))
    _ = report(claim_from(hunt), outcome)
    expect refusal(hunt, "bench-1") == code
  })
}

test "a result can be sent again, but not changed" {
  with_server(() => {
    trial = claim_from(open(easy_hunt))
    expect report(trial, "maybe").status() == 400
    first = report(trial, "pass")
    move_clock(1m)
    expect report(trial, "pass").body == first.body
    expect report(trial, "crash").text_at("error") == "already_reported"
    expect report_by_id("unknown", "pass").status() == 404
  })
}

test "of two results that race for one trial, just one is counted" {
  with_server(() => {
    hunt = open(easy_hunt)
    trial = claim_from(hunt)
    sent = ["pass", "crash", "pass"]
    statuses = simulate(only: [], () => tasks.map_index(3, i => report(trial, sent[i]).status()))
    results = json.decode<Tally>(anonymous().get(hunt).json_at("results"))
    expect (statuses == [200, 409, 200] and results == Tally { passes: 1 })
      or (statuses == [409, 200, 409] and results == Tally { crashes: 1 })
  })
}

test "results for one build that arrive together are all counted" {
  with_server(() => {
    hunt = open(one_build)
    sent = ["pass", "crash", "pass", "unusable"]
    trials = sent.map(_ => claim_from(hunt))
    statuses =
      simulate(only: [], () => tasks.map_index(4, i => report(trials[i], sent[i]).status()))
    expect statuses == [200; 4]
    expect anonymous().get(hunt).json_at("results") == `{"passes":2,"crashes":1,"unusable":1}`
  })
}

// The server is killed, loses power or finds its disk full, at each write in turn.
test "whatever fails, a result that was accepted is kept, and a retry isn't counted twice" {
  with_server(() => {
    hunt = open(easy_hunt)
    trial = claim_from(hunt)
    reply = simulate(() => report(trial, "crash"))
    if reply.end is :status(200) { expect anonymous().get(hunt).int_at("results.crashes") == 1 }
    expect report(trial, "crash").status() == 200
    expect anonymous().get(hunt).int_at("results.crashes") == 1
  })
}
