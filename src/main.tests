// These tests run the real server on a simulated network, disk and clock.
import json
import tasks
import server/scenarios { anonymous, move_clock, stored_rows }
import ./evidence { Tally }
import ./scenes/helpers {
  builds_of, claim_from, close, conflict_code, easy_hunt, exclude, exclude_trial, four_easy_builds,
  keyed_client, one_build, open, paged, post_hunt, refusal, report, report_by_id, restart,
  three_builds, with_server,
}

with scenarios

test "a hunt survives a restart" {
  with_server(() => {
    hunt = open(easy_hunt)
    _ = report(claim_from(hunt), "crash")
    _ = claim_from(hunt)
    before = anonymous().get(hunt)
    expect before.int_at("earliest_crash") == 300 and before.int_at("running") == 1
    restart()
    expect anonymous().get(hunt).body == before.body
  })
}

test "a hunt needs a range in order, and a rate and a confidence that are neither 0 nor 1" {
  with_server(() => {
    for fields in [
      `"first_build":5,"last_build":4,"crash_rate":0.2`,
      `"first_build":-1,"last_build":4,"crash_rate":0.2`,
      `"first_build":0,"last_build":5000,"crash_rate":0.2`,
      `"first_build":1,"last_build":4,"crash_rate":0`,
      `"first_build":1,"last_build":4,"crash_rate":1`,
      `"first_build":1,"last_build":4`,
      `"first_build":1,"last_build":4,"crash_rate":0.2,"confidence":0`,
      `"first_build":1,"last_build":4,"crash_rate":0.2,"confidence":1`,
    ] {
      expect post_hunt(fields).status() == 400
    }

    expect post_hunt(`"first_build":4,"last_build":4,"crash_rate":0.999999`).status() == 201
    expect post_hunt(`"first_build":1,"last_build":5000,"crash_rate":0.000001`).status() == 201
  })
}

test "a console is told which build to try" {
  with_server(() => {
    hunt = open(easy_hunt)
    trial = claim_from(hunt)
    expect trial.status() == 201
    expect trial.int_at("build") == 300 and trial.text_at("console") == "bench-1"
    expect claim_from("/hunts/unknown").status() == 404
    expect anonymous().post("{hunt}/trials", `{"console":""}`).status() == 400
  })
}

test "consoles that ask at the same time are spread over the range" {
  with_server(() => {
    hunt = open(easy_hunt)
    builds = simulate(only: [], () => tasks.map_index(3, _ => claim_from(hunt).int_at("build")))
    expect builds.sorted() == [200, 300, 400]
  })
}

test "one hunt's trials don't steer another's" {
  with_server(() => {
    (earlier, later) = (open(easy_hunt), open(easy_hunt))
    expect claim_from(later).int_at("build") == 300
    expect claim_from(earlier).int_at("build") == 300
  })
}

test "a silent console's build is handed out again once its time is up" {
  with_server(() => {
    hunt = open(easy_hunt + `,"trial_seconds":60`)
    expect claim_from(hunt).int_at("build") == 300
    move_clock(59s)
    expect claim_from(hunt).int_at("build") != 300
    move_clock(61s)
    expect claim_from(hunt).int_at("build") == 300
  })
}

test "a claim that is sent again with its idempotency key gets the same trial" {
  with_server(() => {
    hunt = open(easy_hunt)
    console = keyed_client()
    first = console.post("{hunt}/trials", `{"console":"bench-1"}`)
    expect console.post("{hunt}/trials", `{"console":"bench-1"}`).body == first.body
    expect stored_rows("trials").size == 1
  })
}

// Only a proxy can give a scene's clients different addresses.
test "an idempotency key only gets its first reply at the address that first sent it" {
  scenarios.run(main, settings: ["STET_BEHIND_PROXY=http", "HOSTS=127.0.0.1"], () => {
    hunt = open(easy_hunt)
    here = keyed_client().with_header("x-forwarded-for", "192.0.2.1")
    moved = keyed_client().with_header("x-forwarded-for", "192.0.2.2")
    first = here.post("{hunt}/trials", `{"console":"a"}`)
    expect conflict_code(moved.post("{hunt}/trials", `{"console":"a"}`)) == "unsure"
    expect anonymous().get(hunt).int_at("running") == 1
    expect here.post("{hunt}/trials", `{"console":"a"}`).body == first.body

    // This is how README.md tells the console to find its trial.
    expect anonymous().get("{hunt}/trials?console=a").json_at("trials") == "[{first.body}]"

    expect conflict_code(here.post("{hunt}/trials", `{"console":"b"}`)) == "key_reused"
    expect moved.post("{hunt}/trials", `{"console":"b"}`).status() == 201
  })
}

test "each kind of result steers the next trial" {
  with_server(() => {
    hunt = open(easy_hunt)
    (outcome, next_build) = each(("crash", 200), ("pass", 400), ("unusable", 299))
    reply = report(claim_from(hunt), outcome)
    expect reply.status() == 200 and reply.text_at("outcome") == outcome
    expect claim_from(hunt).int_at("build") == next_build
  })
}

test "a result can be sent again, but not changed" {
  with_server(() => {
    trial = claim_from(open(easy_hunt))
    expect report(trial, "maybe").status() == 400
    first = report(trial, "pass")
    move_clock(1m)
    expect report(trial, "pass").body == first.body
    expect report(trial, "crash").text_at("error") == "already_reported"
    expect report_by_id("unknown", "pass").status() == 404
  })
}

test "a hunt that is found or stuck hands out no more trials" {
  with_server(() => {
    hunt = open(one_build)
    (outcome, code) = each(("crash", "found"), ("unusable", "stuck"))
    _ = report(claim_from(hunt), outcome)
    expect refusal(hunt, "bench-1") == code
  })
}

test "of two results that race for one trial, just one is counted" {
  with_server(() => {
    hunt = open(easy_hunt)
    trial = claim_from(hunt)
    sent = ["pass", "crash", "pass"]
    statuses = simulate(only: [], () => tasks.map_index(3, i => report(trial, sent[i]).status()))
    results = json.decode<Tally>(anonymous().get(hunt).json_at("results"))
    expect (statuses == [200, 409, 200] and results == Tally { passes: 1 })
      or (statuses == [409, 200, 409] and results == Tally { crashes: 1 })
  })
}

// The server is killed, loses power or finds its disk full, at each write in turn.
test "whatever fails, a result that was accepted is kept, and a retry isn't counted twice" {
  with_server(() => {
    hunt = open(easy_hunt)
    trial = claim_from(hunt)
    reply = simulate(() => report(trial, "crash"))
    if reply.end is :status(200) { expect anonymous().get(hunt).int_at("results.crashes") == 1 }
    expect report(trial, "crash").status() == 200
    expect anonymous().get(hunt).int_at("results.crashes") == 1
  })
}

test "whatever fails, a trial that was handed out is kept, and a retry doesn't add another" {
  with_server(() => {
    hunt = open(easy_hunt)
    console = keyed_client()
    first = simulate(() => console.post("{hunt}/trials", `{"console":"bench-1"}`))
    retry = console.post("{hunt}/trials", `{"console":"bench-1"}`)
    if first.end is :status(201) { expect retry.body == first.body }
    expect report(retry, "pass").status() == 200
    expect anonymous().get("{hunt}/trials").int_at("trials.size") == 1
  })
}

test "results for one build that arrive together are all counted" {
  with_server(() => {
    hunt = open(one_build)
    sent = ["pass", "crash", "pass", "unusable"]
    trials = sent.map(_ => claim_from(hunt))
    statuses =
      simulate(only: [], () => tasks.map_index(4, i => report(trials[i], sent[i]).status()))
    expect statuses == [200; 4]
    expect anonymous().get(hunt).json_at("results") == `{"passes":2,"crashes":1,"unusable":1}`
  })
}

test "a trial shows when it was claimed, expires and was reported" {
  with_server(() => {
    hunt = open(easy_hunt + `,"trial_seconds":60`)
    trial = claim_from(hunt)
    expect "/hunts/{trial.text_at("hunt")}" == hunt
    expect trial.json_at("outcome") == "null" and trial.json_at("reported_at") == "null"
    move_clock(10s)
    reported = report(trial, "pass")
    expect reported.is_time_near("claimed_at", -10s) and reported.is_time_near("expires_at", 50s)
    expect reported.is_time_near("reported_at", 0s)
  })
}

test "hunts are listed in pages, newest first" {
  with_server(() => {
    (older, newer) = (open(easy_hunt), open(easy_hunt))
    first = anonymous().get("/hunts?limit=1")
    second = anonymous().get("/hunts?limit=1&from={first.text_at("next")}")
    expect "/hunts/{first.text_at("hunts.0.id")}" == newer
    expect "/hunts/{second.text_at("hunts.0.id")}" == older
    expect second.json_at("next") == "null"
  })
}

test "every build is listed with its probability and its trials" {
  with_server(() => {
    hunt = open(four_easy_builds)
    _ = report(claim_from(hunt), "crash")
    expect claim_from(hunt).int_at("build") == 1
    expect builds_of(hunt)
        .map(it => (it.build, it.probability, it.ruled_out, it.results.crashes, it.running))
      == [(1, 0.5, false, 0, 1), (2, 0.5, false, 1, 0), (3, 0.0, true, 0, 0), (4, 0.0, true, 0, 0)]

    _ = report(claim_from(hunt), "unusable")
    expect anonymous().get("{hunt}/builds").json_at("builds.0.usable") == "false"
    expect anonymous().get("/hunts/unknown/builds").status() == 404
  })
}

test "a hunt's trials are listed in the order that they were claimed, or by build" {
  with_server(() => {
    hunt = open(easy_hunt)
    _ = claim_from(open(easy_hunt))
    reported = report(claim_from(hunt), "pass")
    running = claim_from(hunt)
    expect anonymous().get("{hunt}/trials").json_at("trials") == "[{reported.body},{running.body}]"
    expect anonymous().get("{hunt}/trials?build=300").json_at("trials") == "[{reported.body}]"
    cursor = anonymous().get("{hunt}/trials?limit=1").text_at("next")
    expect anonymous().get("{hunt}/trials?from={cursor}").json_at("trials") == "[{running.body}]"
    expect anonymous().get("/hunts/unknown/trials").status() == 404
  })
}

test "trials are listed by any mix of build, console and outcome" {
  with_server(() => {
    _ = report(claim_from(open(easy_hunt), "a"), "pass")
    hunt = open(three_builds)
    sent = [("a", "pass"), ("ab", "pass"), ("a", "crash"), ("a", "pass"), ("ab", ""), ("a", "pass")]
    trials = sent.map(((console, _)) => claim_from(hunt, console))
    expect trials.any(trial => trial.int_at("build") != trials[0].int_at("build"))
    for n, (_, outcome) in sent {
      if outcome != "" { _ = report(trials[n], outcome) }
    }

    for build in ["", "1", "2"] {
      for console in ["", "a", "ab", "A"] {
        for outcome in ["", "pass", "crash", "unusable"] {
          wanted = List.filled_by(sent.size, n => n).filter(n => {
            (build == "" or trials[n].json_at("build") == build)
              and (console == "" or sent[n].0 == console)
              and (outcome == "" or sent[n].1 == outcome)
          })

          expect paged(hunt, "trials", "id", "build={build}&console={console}&outcome={outcome}")
            == wanted.map(n => trials[n].text_at("id"))
        }
      }
    }

    expect anonymous().get("{hunt}/trials?outcome=maybe").status() == 400
  })
}

test "a closed hunt hands out no trials, but still counts those that were running" {
  with_server(() => {
    hunt = open(easy_hunt)
    trial = claim_from(hunt)
    expect anonymous().get(hunt).json_at("closed_at") == "null"
    closed_at = close(hunt).text_at("closed_at")
    move_clock(1m)
    expect close(hunt).text_at("closed_at") == closed_at
    expect claim_from(hunt).text_at("error") == "closed"
    expect report(trial, "crash").status() == 200
    expect anonymous().get(hunt).int_at("suspect_count") == 200
    expect close("/hunts/unknown").status() == 404
  })
}

test "consoles are listed with all of their results, even those that are set aside" {
  with_server(() => {
    hunt = open(one_build)
    trials = ["b", "b", "b", "a"].map(console => claim_from(hunt, console))
    _ = report(trials[0], "pass")
    _ = report(trials[1], "crash")
    _ = report(trials[3], "unusable")
    _ = exclude_trial(hunt, trials[1])
    listed = anonymous().get("{hunt}/consoles")
    expect listed.int_at("consoles.size") == 2 and listed.json_at("next") == "null"
    expect listed.json_at("consoles.0")
      == `{"console":"a","excluded":false,"running":0,"results":{"passes":0,"crashes":0,`
        + `"unusable":1},"results_set_aside":0,"earliest_crash":null}`
    expect listed.json_at("consoles.1")
      == `{"console":"b","excluded":false,"running":1,"results":{"passes":1,"crashes":1,`
        + `"unusable":0},"results_set_aside":1,"earliest_crash":7}`
    expect paged(hunt, "trials", "id", "console=b&outcome=crash") == [trials[1].text_at("id")]
    expect paged(hunt, "trials", "id", "console=a&outcome=crash").is_empty()

    _ = exclude(hunt, "console", "b")
    expect anonymous().get("{hunt}/consoles").json_at("consoles.1")
      == `{"console":"b","excluded":true,"running":0,"results":{"passes":1,"crashes":1,`
        + `"unusable":0},"results_set_aside":2,"earliest_crash":7}`
    expect anonymous().get("/hunts/unknown/consoles").status() == 404
  })
}

test "consoles are paged in order of name, whatever their names hold" {
  with_server(() => {
    (_, hunt, _) = (claim_from(open(one_build)), open(one_build), claim_from(open(one_build)))
    expect paged(hunt, "consoles", "console").is_empty()
    names: List<Text> = ["\u{0}", "B", "a", "a\u{0}", "a &b=/#", "ab", "é", "💾".repeat(100)]
    for name in names.reversed() + names { _ = claim_from(hunt, name) }
    expect paged(hunt, "consoles", "console") == names
    for cursor in ["nonsense", "ff"] {
      expect anonymous().get("{hunt}/consoles?from={cursor}").int_at("consoles.size") == names.size
    }

    expect anonymous().get("{hunt}/consoles?limit=101").status() == 400
  })
}

test "a claim that is repeated after its console is excluded adds no trial" {
  with_server(() => {
    hunt = open(easy_hunt)
    console = keyed_client()
    first = console.post("{hunt}/trials", `{"console":"b"}`)
    _ = exclude(hunt, "console", "b")
    expect console.post("{hunt}/trials", `{"console":"b"}`).body == first.body
    expect stored_rows("trials").size == 1 and anonymous().get(hunt).int_at("running") == 0
  })
}
