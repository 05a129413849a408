// The lists of hunts, builds, trials and consoles.
import server/scenarios { anonymous }
import ./helpers {
  builds_of, claim_from, easy_hunt, exclude, exclude_trial, four_easy_builds, one_build, open,
  paged, report, three_builds, with_server,
}

with scenarios

test "hunts are listed in pages, newest first" {
  with_server(() => {
    (older, newer) = (open(easy_hunt), open(easy_hunt))
    first = anonymous().get("/hunts?limit=1")
    second = anonymous().get("/hunts?limit=1&from={first.text_at("next")}")
    expect "/hunts/{first.text_at("hunts.0.id")}" == newer
    expect "/hunts/{second.text_at("hunts.0.id")}" == older
    expect second.json_at("next") == "null"
  })
}

test "every build is listed with its probability and its trials" {
  with_server(() => {
    hunt = open(four_easy_builds)
    _ = report(claim_from(hunt), "crash")
    expect claim_from(hunt).int_at("build") == 1
    expect builds_of(hunt)
        .map(it => (it.build, it.probability, it.ruled_out, it.results.crashes, it.running))
      == [(1, 0.5, false, 0, 1), (2, 0.5, false, 1, 0), (3, 0.0, true, 0, 0), (4, 0.0, true, 0, 0)]

    _ = report(claim_from(hunt), "unusable")
    expect anonymous().get("{hunt}/builds").json_at("builds.0.usable") == "false"
    expect anonymous().get("/hunts/unknown/builds").status() == 404
  })
}

test "a hunt's trials are listed in the order that they were claimed, or by build" {
  with_server(() => {
    hunt = open(easy_hunt)
    _ = claim_from(open(easy_hunt))
    reported = report(claim_from(hunt), "pass")
    running = claim_from(hunt)
    expect anonymous().get("{hunt}/trials").json_at("trials") == "[{reported.body},{running.body}]"
    expect anonymous().get("{hunt}/trials?build=300").json_at("trials") == "[{reported.body}]"
    cursor = anonymous().get("{hunt}/trials?limit=1").text_at("next")
    expect anonymous().get("{hunt}/trials?from={cursor}").json_at("trials") == "[{running.body}]"
    expect anonymous().get("/hunts/unknown/trials").status() == 404
  })
}

test "trials are listed by any mix of build, console and outcome" {
  with_server(() => {
    _ = report(claim_from(open(easy_hunt), "a"), "pass")
    hunt = open(three_builds)
    sent = [("a", "pass"), ("ab", "pass"), ("a", "crash"), ("a", "pass"), ("ab", ""), ("a", "pass")]
    trials = sent.map(((console, _)) => claim_from(hunt, console))
    expect trials.any(trial => trial.int_at("build") != trials[0].int_at("build"))
    for n, (_, outcome) in sent {
      if outcome != "" { _ = report(trials[n], outcome) }
    }

    for build in ["", "1", "2"] {
      for console in ["", "a", "ab", "A"] {
        for outcome in ["", "pass", "crash", "unusable"] {
          wanted = List.filled_by(sent.size, n => n).filter(n => {
            (build == "" or trials[n].json_at("build") == build)
              and (console == "" or sent[n].0 == console)
              and (outcome == "" or sent[n].1 == outcome)
          })

          expect paged(hunt, "trials", "id", "build={build}&console={console}&outcome={outcome}")
            == wanted.map(n => trials[n].text_at("id"))
        }
      }
    }

    expect anonymous().get("{hunt}/trials?outcome=maybe").status() == 400
  })
}

test "consoles are listed with all of their results, even those that are set aside" {
  with_server(() => {
    hunt = open(one_build)
    trials = ["b", "b", "b", "a"].map(console => claim_from(hunt, console))
    _ = report(trials[0], "pass")
    _ = report(trials[1], "crash")
    _ = report(trials[3], "unusable")
    _ = exclude_trial(hunt, trials[1])
    listed = anonymous().get("{hunt}/consoles")
    expect listed.int_at("consoles.size") == 2 and listed.json_at("next") == "null"
    expect listed.json_at("consoles.0")
      == `{"console":"a","excluded":false,"running":0,"results":{"passes":0,"crashes":0,`
        + `"unusable":1},"results_set_aside":0,"earliest_crash":null}`
    expect listed.json_at("consoles.1")
      == `{"console":"b","excluded":false,"running":1,"results":{"passes":1,"crashes":1,`
        + `"unusable":0},"results_set_aside":1,"earliest_crash":7}`
    expect paged(hunt, "trials", "id", "console=b&outcome=crash") == [trials[1].text_at("id")]
    expect paged(hunt, "trials", "id", "console=a&outcome=crash").is_empty()

    _ = exclude(hunt, "console", "b")
    expect anonymous().get("{hunt}/consoles").json_at("consoles.1")
      == `{"console":"b","excluded":true,"running":0,"results":{"passes":1,"crashes":1,`
        + `"unusable":0},"results_set_aside":2,"earliest_crash":7}`
    expect anonymous().get("/hunts/unknown/consoles").status() == 404
  })
}

test "consoles are paged in order of name, whatever their names hold" {
  with_server(() => {
    (_, hunt, _) = (claim_from(open(one_build)), open(one_build), claim_from(open(one_build)))
    expect paged(hunt, "consoles", "console").is_empty()
    names: List<Text> = ["\u{0}", "B", "a", "a\u{0}", "a &b=/#", "ab", "é", "💾".repeat(100)]
    for name in names.reversed() + names { _ = claim_from(hunt, name) }
    expect paged(hunt, "consoles", "console") == names
    for cursor in ["nonsense", "ff"] {
      expect anonymous().get("{hunt}/consoles?from={cursor}").int_at("consoles.size") == names.size
    }

    expect anonymous().get("{hunt}/consoles?limit=101").status() == 400
  })
}
