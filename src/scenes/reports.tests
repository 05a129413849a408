// A hunt's report: its suspects, their evidence and its status.
import json
import server/scenarios { anonymous, move_clock }
import /src/evidence { Tally }
import ./helpers {
  claim_from, easy_hunt, four_easy_builds, leader_of, open, report, run_installed,
  run_until_refused, status_of, true_outcome, two_builds, with_server,
}

with scenarios

test "a new hunt suspects every build equally" {
  with_server(() => {
    hunt = open(easy_hunt)
    shown = anonymous().get(hunt)
    expect shown.text_at("title") == "Crash on waking" and shown.text_at("status") == "searching"
    expect shown.int_at("suspect_count") == 400 and shown.int_at("suspects.size") == 10
    expect shown.json_at("suspects.9.probability") == "0.0025"
    expect shown.json_at("earliest_crash") == "null" and shown.json_at("confidence") == "0.95"
    in_full = anonymous().get("{hunt}?suspects=5000")
    expect in_full.int_at("suspects.size") == 400
    expect in_full.json_at("suspects.399.evidence.previous_build") == "null"
    expect anonymous().get("/hunts/unknown").status() == 404
  })
}

test "a report can't be asked for no suspects, or for more than a hunt can have" {
  with_server(() => {
    hunt = open(two_builds)
    for limit in [0, 5001] {
      expect anonymous().get("{hunt}?suspects={limit}").status() == 400
    }
  })
}

test "a hunt ends by naming the culprit together with the unusable builds before it" {
  with_server(() => {
    hunt = open(`"first_build":101,"last_build":140,"crash_rate":0.9`)
    tried = run_until_refused(hunt, ["a"], limit: 19, build => {
      true_outcome(build, culprit: 123, broken: [(121, 122)])
    })

    previous = Tally { passes: tried.count(build => build == 120) }
    own = Tally {
      crashes: tried.count(build => build == 123),
      unusable: tried.count(build => 121 <= build <= 122),
    }

    later = Tally { crashes: tried.count(build => build > 123) }
    shown = anonymous().get(hunt)
    expect shown.text_at("status") == "found" and shown.int_at("earliest_crash") == 123
    expect shown.int_at("suspects.0.first_build") == 121
    expect shown.int_at("suspects.0.last_build") == 123
    expect shown.json_at("suspects.0.evidence.previous_build") == json.encode(previous)
    expect shown.json_at("suspects.0.evidence.own_builds") == json.encode(own)
    expect shown.json_at("suspects.0.evidence.later_builds") == json.encode(later)
  })
}

test "a hunt names a suspect at its own confidence" {
  with_server(() => {
    // One crash leaves builds 1 and 2, each with a probability of 0.5.
    (confidence, status) = each(("0.5", "found"), ("0.51", "searching"))
    hunt = open(four_easy_builds + `,"confidence":` + confidence)
    _ = report(claim_from(hunt), "crash")
    shown = anonymous().get(hunt)
    expect shown.json_at("confidence") == confidence and shown.text_at("status") == status
    expect claim_from(hunt).status() == if status == "found" { 409 } else { 201 }
  })
}

test "a suspect that is exactly at the confidence meets it" {
  with_server(() => {
    hunt = open(two_builds + `,"confidence":0.75`)
    for _ in 0..2 { _ = run_installed(hunt, "a", 1, "pass") }
    expect status_of(hunt) == "confirming"
    expect anonymous().get(hunt).json_at("suspects.0.probability") == "0.75"
  })
}

test "of two suspects that tie exactly, the later is listed first" {
  with_server(() => {
    hunt = open(`"first_build":1,"last_build":4,"crash_rate":0.25`)
    for build in 1..=2 { _ = run_installed(hunt, "a", build, "unusable") }
    for n in 0..6 { _ = run_installed(hunt, "b{n}", 3, "pass") }
    shown = anonymous().get(hunt)
    expect leader_of(hunt) == (4, 4)
    expect shown.int_at("suspects.1.first_build") == 1
      and shown.int_at("suspects.1.last_build") == 3
  })
}

test "the estimated crash rate starts at the guess, and follows the passes and crashes" {
  with_server(() => {
    hunt = open(`"first_build":7,"last_build":7,"crash_rate":0.25`)
    trials = List.filled_by(5, _ => claim_from(hunt))
    expect anonymous().get(hunt).json_at("estimated_crash_rate") == "0.25"
    for n, outcome in ["crash", "pass", "unusable", "crash", "crash"] {
      _ = report(trials[n], outcome)
    }

    // The guess counts as one crash in four trials, and the results add three in four.
    expect anonymous().get(hunt).json_at("estimated_crash_rate") == "0.5"
  })
}

test "a late crash overturns a verdict" {
  with_server(() => {
    hunt = open(easy_hunt + `,"trial_seconds":60`)
    slow = claim_from(hunt)
    move_clock(1h)
    _ = run_until_refused(hunt, ["bench-1"], limit: 20, build => true_outcome(build, culprit: 450))
    expect status_of(hunt) == "found"
    expect report(slow, "crash").status() == 200
    shown = anonymous().get(hunt)
    expect shown.text_at("status") == "searching" and shown.int_at("suspect_count") == 200
    expect claim_from(hunt).int_at("build") < 300
  })
}
