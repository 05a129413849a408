// These tests run the real server on a simulated network, disk and clock.
import json
import tasks
import server/scenarios { anonymous, move_clock, stored_rows }
import ./evidence { Tally }
import ./scenes/helpers {
  builds_of, claim_from, close, conflict_code, easy_hunt, exclude, exclude_trial,
  found_by_one_console, four_easy_builds, keyed_client, leader_of, one_build, open, paged,
  post_hunt, refusal, report, report_by_id, restart, run_installed, run_until_refused, standings_of,
  status_of, three_builds, true_outcome, two_builds, with_server,
}

with scenarios

test "a hunt survives a restart" {
  with_server(() => {
    hunt = open(easy_hunt)
    _ = report(claim_from(hunt), "crash")
    _ = claim_from(hunt)
    before = anonymous().get(hunt)
    expect before.int_at("earliest_crash") == 300 and before.int_at("running") == 1
    restart()
    expect anonymous().get(hunt).body == before.body
  })
}

test "a hunt needs a range in order, and a rate and a confidence that are neither 0 nor 1" {
  with_server(() => {
    for fields in [
      `"first_build":5,"last_build":4,"crash_rate":0.2`,
      `"first_build":-1,"last_build":4,"crash_rate":0.2`,
      `"first_build":0,"last_build":5000,"crash_rate":0.2`,
      `"first_build":1,"last_build":4,"crash_rate":0`,
      `"first_build":1,"last_build":4,"crash_rate":1`,
      `"first_build":1,"last_build":4`,
      `"first_build":1,"last_build":4,"crash_rate":0.2,"confidence":0`,
      `"first_build":1,"last_build":4,"crash_rate":0.2,"confidence":1`,
    ] {
      expect post_hunt(fields).status() == 400
    }

    expect post_hunt(`"first_build":4,"last_build":4,"crash_rate":0.999999`).status() == 201
    expect post_hunt(`"first_build":1,"last_build":5000,"crash_rate":0.000001`).status() == 201
  })
}

test "a console is told which build to try" {
  with_server(() => {
    hunt = open(easy_hunt)
    trial = claim_from(hunt)
    expect trial.status() == 201
    expect trial.int_at("build") == 300 and trial.text_at("console") == "bench-1"
    expect claim_from("/hunts/unknown").status() == 404
    expect anonymous().post("{hunt}/trials", `{"console":""}`).status() == 400
  })
}

test "consoles that ask at the same time are spread over the range" {
  with_server(() => {
    hunt = open(easy_hunt)
    builds = simulate(only: [], () => tasks.map_index(3, _ => claim_from(hunt).int_at("build")))
    expect builds.sorted() == [200, 300, 400]
  })
}

test "one hunt's trials don't steer another's" {
  with_server(() => {
    (earlier, later) = (open(easy_hunt), open(easy_hunt))
    expect claim_from(later).int_at("build") == 300
    expect claim_from(earlier).int_at("build") == 300
  })
}

test "a silent console's build is handed out again once its time is up" {
  with_server(() => {
    hunt = open(easy_hunt + `,"trial_seconds":60`)
    expect claim_from(hunt).int_at("build") == 300
    move_clock(59s)
    expect claim_from(hunt).int_at("build") != 300
    move_clock(61s)
    expect claim_from(hunt).int_at("build") == 300
  })
}

test "a claim that is sent again with its idempotency key gets the same trial" {
  with_server(() => {
    hunt = open(easy_hunt)
    console = keyed_client()
    first = console.post("{hunt}/trials", `{"console":"bench-1"}`)
    expect console.post("{hunt}/trials", `{"console":"bench-1"}`).body == first.body
    expect stored_rows("trials").size == 1
  })
}

// Only a proxy can give a scene's clients different addresses.
test "an idempotency key only gets its first reply at the address that first sent it" {
  scenarios.run(main, settings: ["STET_BEHIND_PROXY=http", "HOSTS=127.0.0.1"], () => {
    hunt = open(easy_hunt)
    here = keyed_client().with_header("x-forwarded-for", "192.0.2.1")
    moved = keyed_client().with_header("x-forwarded-for", "192.0.2.2")
    first = here.post("{hunt}/trials", `{"console":"a"}`)
    expect conflict_code(moved.post("{hunt}/trials", `{"console":"a"}`)) == "unsure"
    expect anonymous().get(hunt).int_at("running") == 1
    expect here.post("{hunt}/trials", `{"console":"a"}`).body == first.body

    // This is how README.md tells the console to find its trial.
    expect anonymous().get("{hunt}/trials?console=a").json_at("trials") == "[{first.body}]"

    expect conflict_code(here.post("{hunt}/trials", `{"console":"b"}`)) == "key_reused"
    expect moved.post("{hunt}/trials", `{"console":"b"}`).status() == 201
  })
}

test "each kind of result steers the next trial" {
  with_server(() => {
    hunt = open(easy_hunt)
    (outcome, next_build) = each(("crash", 200), ("pass", 400), ("unusable", 299))
    reply = report(claim_from(hunt), outcome)
    expect reply.status() == 200 and reply.text_at("outcome") == outcome
    expect claim_from(hunt).int_at("build") == next_build
  })
}

test "a result can be sent again, but not changed" {
  with_server(() => {
    trial = claim_from(open(easy_hunt))
    expect report(trial, "maybe").status() == 400
    first = report(trial, "pass")
    move_clock(1m)
    expect report(trial, "pass").body == first.body
    expect report(trial, "crash").text_at("error") == "already_reported"
    expect report_by_id("unknown", "pass").status() == 404
  })
}

test "a hunt that is found or stuck hands out no more trials" {
  with_server(() => {
    hunt = open(one_build)
    (outcome, code) = each(("crash", "found"), ("unusable", "stuck"))
    _ = report(claim_from(hunt), outcome)
    expect refusal(hunt, "bench-1") == code
  })
}

test "a late pass clears a build that another console found unusable" {
  with_server(() => {
    hunt = open(one_build)
    (quick, slow) = (claim_from(hunt), claim_from(hunt))
    _ = report(quick, "unusable")
    expect claim_from(hunt).text_at("error") == "stuck"
    _ = report(slow, "pass")
    expect claim_from(hunt).int_at("build") == 7
  })
}

test "a console is one vote, however many of its trials fail" {
  with_server(() => {
    hunt = open(one_build)
    _ = report(claim_from(hunt, "a"), "pass")
    for trial in List.filled_by(3, _ => claim_from(hunt, "b")) { _ = report(trial, "unusable") }
    expect standings_of(hunt) == [(true, false)]
    expect anonymous().get("{hunt}/builds").json_at("builds.0.results")
      == `{"passes":1,"crashes":0,"unusable":3}`
    expect status_of(hunt) == "confirming"
    expect refusal(hunt, "b") == "nothing_to_run"
    expect claim_from(hunt, "a").int_at("build") == 7
  })
}

test "names that differ at all are different consoles, and a name only counts in its own hunt" {
  with_server(() => {
    (hunt, other) = (open(one_build), open(one_build))
    _ = report(claim_from(hunt, "runner"), "pass")
    _ = report(claim_from(hunt, "é"), "unusable")
    for name in ["É", "é ", "e\u{301}", "é\u{0}"] { expect claim_from(hunt, name).status() == 201 }
    expect refusal(hunt, "é") == "nothing_to_run"
    expect claim_from(other, "é").status() == 201
  })
}

test "a lone console is sent back to a build until most of its results are unusable" {
  with_server(() => {
    hunt = open(one_build)
    for outcome in ["pass", "pass", "unusable", "unusable"] {
      _ = report(claim_from(hunt), outcome)
    }

    expect status_of(hunt) == "confirming"
    expect report(claim_from(hunt), "unusable").int_at("build") == 7
    expect status_of(hunt) == "stuck"
  })
}

test "two consoles outvote a third, in any order and after a restart" {
  with_server(() => {
    hunt = open(one_build)
    trials = ["a", "b", "c"].map(console => claim_from(hunt, console))
    for n in each([0, 1, 2], [0, 2, 1], [1, 0, 2], [1, 2, 0], [2, 0, 1], [2, 1, 0]) {
      _ = report(trials[n], if n == 0 { "pass" } else { "unusable" })
    }

    if each(false, true) { restart() }
    expect standings_of(hunt) == [(false, false)] and status_of(hunt) == "stuck"
  })
}

test "a console that can run nothing doesn't block a build that another has run" {
  with_server(() => {
    hunt = open(`"first_build":1,"last_build":2,"crash_rate":0.1`)
    var passes = 0
    while passes < 4 {
      trial = claim_from(hunt, "a")
      if trial.int_at("build") == 2 { continue }
      _ = report(trial, "pass")
      passes += 1
    }

    expect run_until_refused(hunt, ["b"], _ => :unusable).count(build => build == 1) == 1
    expect anonymous().get("{hunt}/builds").json_at("builds.0.usable") == "true"
    expect status_of(hunt) == "searching"
    expect refusal(hunt, "b") == "nothing_to_run"
  })
}

test "a console that can run nothing doesn't end a hunt that another could narrow down" {
  set_time_limit(120s)
  with_server(() => {
    hunt = open(`"first_build":1,"last_build":400,"crash_rate":0.2`)
    _ = report(claim_from(hunt, "a"), "crash")
    failed = run_until_refused(hunt, ["b"], _ => {
      expect status_of(hunt) != "found"
      :unusable
    })

    expect Set.of(failed).size == failed.size
    expect status_of(hunt) != "found" and refusal(hunt, "b") == "nothing_to_run"
    _ = run_until_refused(hunt, ["a"], build => true_outcome(build, culprit: 100))
    expect status_of(hunt) == "found" and leader_of(hunt) == (100, 100)
  })
}

test "a hunt that one console left stuck takes a second console's word, and no third" {
  with_server(() => {
    hunt = open(one_build)
    _ = report(claim_from(hunt, "a"), "unusable")
    expect standings_of(hunt) == [(false, true)]
    expect status_of(hunt) == "stuck" and refusal(hunt, "a") == "stuck"
    second = claim_from(hunt, "b")
    expect second.int_at("build") == 7 and status_of(hunt) == "confirming"
    expect refusal(hunt, "a") == "nothing_to_run"
    _ = report(second, "unusable")
    expect standings_of(hunt) == [(false, false)]
    expect status_of(hunt) == "stuck" and refusal(hunt, "c") == "stuck"
  })
}

test "a second console narrows down what one console found" {
  with_server(() => {
    hunt = found_by_one_console()
    second = claim_from(hunt, "b")
    expect second.int_at("build") == 1 and status_of(hunt) == "confirming"
    _ = report(second, "crash")
    expect status_of(hunt) == "found" and leader_of(hunt) == (1, 1)
    expect anonymous().get(hunt).int_at("suspects.0.builds_in_doubt") == 0
  })
}

test "a build in doubt that has crashed is counted, but needs no second word" {
  with_server(() => {
    hunt = open(one_build)
    trials = List.filled_by(3, _ => claim_from(hunt, "a"))
    _ = claim_from(hunt, "b")
    for n, outcome in ["crash", "unusable", "unusable"] { _ = report(trials[n], outcome) }
    expect anonymous().get(hunt).int_at("suspects.0.builds_in_doubt") == 1
    expect status_of(hunt) == "found" and refusal(hunt, "b") == "found"
  })
}

test "a closed hunt takes no second word" {
  with_server(() => {
    hunt = found_by_one_console()
    _ = close(hunt)
    expect refusal(hunt, "b") == "closed" and status_of(hunt) == "found"
  })
}

test "consoles that ask at the same time each get another build in doubt" {
  with_server(() => {
    hunt = open(`"first_build":1,"last_build":3,"crash_rate":0.01`)
    expect run_until_refused(hunt, ["a"], _ => :unusable).sorted() == [1, 2, 3]
    builds =
      simulate(only: [], () => tasks.map_index(3, n => claim_from(hunt, "b{n}").int_at("build")))
    expect builds.sorted() == [1, 2, 3]
  })
}

test "a new hunt suspects every build equally" {
  with_server(() => {
    hunt = open(easy_hunt)
    shown = anonymous().get(hunt)
    expect shown.text_at("title") == "Crash on waking" and shown.text_at("status") == "searching"
    expect shown.int_at("suspect_count") == 400 and shown.int_at("suspects.size") == 10
    expect shown.json_at("suspects.9.probability") == "0.0025"
    expect shown.json_at("earliest_crash") == "null" and shown.json_at("confidence") == "0.95"
    in_full = anonymous().get("{hunt}?suspects=5000")
    expect in_full.int_at("suspects.size") == 400
    expect in_full.json_at("suspects.399.evidence.previous_build") == "null"
    expect anonymous().get("/hunts/unknown").status() == 404
  })
}

test "a hunt ends by naming the culprit together with the unusable builds before it" {
  with_server(() => {
    hunt = open(`"first_build":101,"last_build":140,"crash_rate":0.9`)
    tried = run_until_refused(hunt, ["a"], limit: 19, build => {
      true_outcome(build, culprit: 123, broken: [(121, 122)])
    })

    previous = Tally { passes: tried.count(build => build == 120) }
    own = Tally {
      crashes: tried.count(build => build == 123),
      unusable: tried.count(build => 121 <= build <= 122),
    }

    later = Tally { crashes: tried.count(build => build > 123) }
    shown = anonymous().get(hunt)
    expect shown.text_at("status") == "found" and shown.int_at("earliest_crash") == 123
    expect shown.int_at("suspects.0.first_build") == 121
    expect shown.int_at("suspects.0.last_build") == 123
    expect shown.json_at("suspects.0.evidence.previous_build") == json.encode(previous)
    expect shown.json_at("suspects.0.evidence.own_builds") == json.encode(own)
    expect shown.json_at("suspects.0.evidence.later_builds") == json.encode(later)
  })
}

test "a hunt names a suspect at its own confidence" {
  with_server(() => {
    // One crash leaves builds 1 and 2, each with a probability of 0.5.
    (confidence, status) = each(("0.5", "found"), ("0.51", "searching"))
    hunt = open(four_easy_builds + `,"confidence":` + confidence)
    _ = report(claim_from(hunt), "crash")
    shown = anonymous().get(hunt)
    expect shown.json_at("confidence") == confidence and shown.text_at("status") == status
    expect claim_from(hunt).status() == if status == "found" { 409 } else { 201 }
  })
}

test "the estimated crash rate starts at the guess, and follows the passes and crashes" {
  with_server(() => {
    hunt = open(`"first_build":7,"last_build":7,"crash_rate":0.25`)
    trials = List.filled_by(5, _ => claim_from(hunt))
    expect anonymous().get(hunt).json_at("estimated_crash_rate") == "0.25"
    for n, outcome in ["crash", "pass", "unusable", "crash", "crash"] {
      _ = report(trials[n], outcome)
    }

    // The guess counts as one crash in four trials, and the results add three in four.
    expect anonymous().get(hunt).json_at("estimated_crash_rate") == "0.5"
  })
}

test "a late crash overturns a verdict" {
  with_server(() => {
    hunt = open(easy_hunt + `,"trial_seconds":60`)
    slow = claim_from(hunt)
    move_clock(1h)
    _ = run_until_refused(hunt, ["bench-1"], limit: 20, build => true_outcome(build, culprit: 450))
    expect status_of(hunt) == "found"
    expect report(slow, "crash").status() == 200
    shown = anonymous().get(hunt)
    expect shown.text_at("status") == "searching" and shown.int_at("suspect_count") == 200
    expect claim_from(hunt).int_at("build") < 300
  })
}

test "of two results that race for one trial, just one is counted" {
  with_server(() => {
    hunt = open(easy_hunt)
    trial = claim_from(hunt)
    sent = ["pass", "crash", "pass"]
    statuses = simulate(only: [], () => tasks.map_index(3, i => report(trial, sent[i]).status()))
    results = json.decode<Tally>(anonymous().get(hunt).json_at("results"))
    expect (statuses == [200, 409, 200] and results == Tally { passes: 1 })
      or (statuses == [409, 200, 409] and results == Tally { crashes: 1 })
  })
}

// The server is killed, loses power or finds its disk full, at each write in turn.
test "whatever fails, a result that was accepted is kept, and a retry isn't counted twice" {
  with_server(() => {
    hunt = open(easy_hunt)
    trial = claim_from(hunt)
    reply = simulate(() => report(trial, "crash"))
    if reply.end is :status(200) { expect anonymous().get(hunt).int_at("results.crashes") == 1 }
    expect report(trial, "crash").status() == 200
    expect anonymous().get(hunt).int_at("results.crashes") == 1
  })
}

test "whatever fails, a trial that was handed out is kept, and a retry doesn't add another" {
  with_server(() => {
    hunt = open(easy_hunt)
    console = keyed_client()
    first = simulate(() => console.post("{hunt}/trials", `{"console":"bench-1"}`))
    retry = console.post("{hunt}/trials", `{"console":"bench-1"}`)
    if first.end is :status(201) { expect retry.body == first.body }
    expect report(retry, "pass").status() == 200
    expect anonymous().get("{hunt}/trials").int_at("trials.size") == 1
  })
}

test "results for one build that arrive together are all counted" {
  with_server(() => {
    hunt = open(one_build)
    sent = ["pass", "crash", "pass", "unusable"]
    trials = sent.map(_ => claim_from(hunt))
    statuses =
      simulate(only: [], () => tasks.map_index(4, i => report(trials[i], sent[i]).status()))
    expect statuses == [200; 4]
    expect anonymous().get(hunt).json_at("results") == `{"passes":2,"crashes":1,"unusable":1}`
  })
}

test "a trial shows when it was claimed, expires and was reported" {
  with_server(() => {
    hunt = open(easy_hunt + `,"trial_seconds":60`)
    trial = claim_from(hunt)
    expect "/hunts/{trial.text_at("hunt")}" == hunt
    expect trial.json_at("outcome") == "null" and trial.json_at("reported_at") == "null"
    move_clock(10s)
    reported = report(trial, "pass")
    expect reported.is_time_near("claimed_at", -10s) and reported.is_time_near("expires_at", 50s)
    expect reported.is_time_near("reported_at", 0s)
  })
}

test "hunts are listed in pages, newest first" {
  with_server(() => {
    (older, newer) = (open(easy_hunt), open(easy_hunt))
    first = anonymous().get("/hunts?limit=1")
    second = anonymous().get("/hunts?limit=1&from={first.text_at("next")}")
    expect "/hunts/{first.text_at("hunts.0.id")}" == newer
    expect "/hunts/{second.text_at("hunts.0.id")}" == older
    expect second.json_at("next") == "null"
  })
}

test "every build is listed with its probability and its trials" {
  with_server(() => {
    hunt = open(four_easy_builds)
    _ = report(claim_from(hunt), "crash")
    expect claim_from(hunt).int_at("build") == 1
    expect builds_of(hunt)
        .map(it => (it.build, it.probability, it.ruled_out, it.results.crashes, it.running))
      == [(1, 0.5, false, 0, 1), (2, 0.5, false, 1, 0), (3, 0.0, true, 0, 0), (4, 0.0, true, 0, 0)]

    _ = report(claim_from(hunt), "unusable")
    expect anonymous().get("{hunt}/builds").json_at("builds.0.usable") == "false"
    expect anonymous().get("/hunts/unknown/builds").status() == 404
  })
}

test "a hunt's trials are listed in the order that they were claimed, or by build" {
  with_server(() => {
    hunt = open(easy_hunt)
    _ = claim_from(open(easy_hunt))
    reported = report(claim_from(hunt), "pass")
    running = claim_from(hunt)
    expect anonymous().get("{hunt}/trials").json_at("trials") == "[{reported.body},{running.body}]"
    expect anonymous().get("{hunt}/trials?build=300").json_at("trials") == "[{reported.body}]"
    cursor = anonymous().get("{hunt}/trials?limit=1").text_at("next")
    expect anonymous().get("{hunt}/trials?from={cursor}").json_at("trials") == "[{running.body}]"
    expect anonymous().get("/hunts/unknown/trials").status() == 404
  })
}

test "trials are listed by any mix of build, console and outcome" {
  with_server(() => {
    _ = report(claim_from(open(easy_hunt), "a"), "pass")
    hunt = open(three_builds)
    sent = [("a", "pass"), ("ab", "pass"), ("a", "crash"), ("a", "pass"), ("ab", ""), ("a", "pass")]
    trials = sent.map(((console, _)) => claim_from(hunt, console))
    expect trials.any(trial => trial.int_at("build") != trials[0].int_at("build"))
    for n, (_, outcome) in sent {
      if outcome != "" { _ = report(trials[n], outcome) }
    }

    for build in ["", "1", "2"] {
      for console in ["", "a", "ab", "A"] {
        for outcome in ["", "pass", "crash", "unusable"] {
          wanted = List.filled_by(sent.size, n => n).filter(n => {
            (build == "" or trials[n].json_at("build") == build)
              and (console == "" or sent[n].0 == console)
              and (outcome == "" or sent[n].1 == outcome)
          })

          expect paged(hunt, "trials", "id", "build={build}&console={console}&outcome={outcome}")
            == wanted.map(n => trials[n].text_at("id"))
        }
      }
    }

    expect anonymous().get("{hunt}/trials?outcome=maybe").status() == 400
  })
}

test "a closed hunt hands out no trials, but still counts those that were running" {
  with_server(() => {
    hunt = open(easy_hunt)
    trial = claim_from(hunt)
    expect anonymous().get(hunt).json_at("closed_at") == "null"
    closed_at = close(hunt).text_at("closed_at")
    move_clock(1m)
    expect close(hunt).text_at("closed_at") == closed_at
    expect claim_from(hunt).text_at("error") == "closed"
    expect report(trial, "crash").status() == 200
    expect anonymous().get(hunt).int_at("suspect_count") == 200
    expect close("/hunts/unknown").status() == 404
  })
}

test "consoles are listed with all of their results, even those that are set aside" {
  with_server(() => {
    hunt = open(one_build)
    trials = ["b", "b", "b", "a"].map(console => claim_from(hunt, console))
    _ = report(trials[0], "pass")
    _ = report(trials[1], "crash")
    _ = report(trials[3], "unusable")
    _ = exclude_trial(hunt, trials[1])
    listed = anonymous().get("{hunt}/consoles")
    expect listed.int_at("consoles.size") == 2 and listed.json_at("next") == "null"
    expect listed.json_at("consoles.0")
      == `{"console":"a","excluded":false,"running":0,"results":{"passes":0,"crashes":0,`
        + `"unusable":1},"results_set_aside":0,"earliest_crash":null}`
    expect listed.json_at("consoles.1")
      == `{"console":"b","excluded":false,"running":1,"results":{"passes":1,"crashes":1,`
        + `"unusable":0},"results_set_aside":1,"earliest_crash":7}`
    expect paged(hunt, "trials", "id", "console=b&outcome=crash") == [trials[1].text_at("id")]
    expect paged(hunt, "trials", "id", "console=a&outcome=crash").is_empty()

    _ = exclude(hunt, "console", "b")
    expect anonymous().get("{hunt}/consoles").json_at("consoles.1")
      == `{"console":"b","excluded":true,"running":0,"results":{"passes":1,"crashes":1,`
        + `"unusable":0},"results_set_aside":2,"earliest_crash":7}`
    expect anonymous().get("/hunts/unknown/consoles").status() == 404
  })
}

test "consoles are paged in order of name, whatever their names hold" {
  with_server(() => {
    (_, hunt, _) = (claim_from(open(one_build)), open(one_build), claim_from(open(one_build)))
    expect paged(hunt, "consoles", "console").is_empty()
    names: List<Text> = ["\u{0}", "B", "a", "a\u{0}", "a &b=/#", "ab", "é", "💾".repeat(100)]
    for name in names.reversed() + names { _ = claim_from(hunt, name) }
    expect paged(hunt, "consoles", "console") == names
    for cursor in ["nonsense", "ff"] {
      expect anonymous().get("{hunt}/consoles?from={cursor}").int_at("consoles.size") == names.size
    }

    expect anonymous().get("{hunt}/consoles?limit=101").status() == 400
  })
}

test "a claim that is repeated after its console is excluded adds no trial" {
  with_server(() => {
    hunt = open(easy_hunt)
    console = keyed_client()
    first = console.post("{hunt}/trials", `{"console":"b"}`)
    _ = exclude(hunt, "console", "b")
    expect console.post("{hunt}/trials", `{"console":"b"}`).body == first.body
    expect stored_rows("trials").size == 1 and anonymous().get(hunt).int_at("running") == 0
  })
}

test "a suspect that is exactly at the confidence meets it" {
  with_server(() => {
    hunt = open(two_builds + `,"confidence":0.75`)
    for _ in 0..2 { _ = run_installed(hunt, "a", 1, "pass") }
    expect status_of(hunt) == "confirming"
    expect anonymous().get(hunt).json_at("suspects.0.probability") == "0.75"
  })
}

test "of two suspects that tie exactly, the later is listed first" {
  with_server(() => {
    hunt = open(`"first_build":1,"last_build":4,"crash_rate":0.25`)
    for build in 1..=2 { _ = run_installed(hunt, "a", build, "unusable") }
    for n in 0..6 { _ = run_installed(hunt, "b{n}", 3, "pass") }
    shown = anonymous().get(hunt)
    expect leader_of(hunt) == (4, 4)
    expect shown.int_at("suspects.1.first_build") == 1
      and shown.int_at("suspects.1.last_build") == 3
  })
}
