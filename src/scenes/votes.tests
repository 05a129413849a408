// Which builds are unusable or in doubt, and when a suspect needs a second console's word.
import tasks
import server/scenarios { anonymous }
import ./helpers {
  claim_from, close, found_by_one_console, leader_of, one_build, open, refusal, report, restart,
  run_until_refused, standings_of, status_of, true_outcome, with_server,
}

with scenarios

test "a late pass clears a build that another console found unusable" {
  with_server(() => {
    hunt = open(one_build)
    (quick, slow) = (claim_from(hunt), claim_from(hunt))
    _ = report(quick, "unusable")
    expect claim_from(hunt).text_at("error") == "stuck"
    _ = report(slow, "pass")
    expect claim_from(hunt).int_at("build") == 7
  })
}

test "a console is one vote, however many of its trials fail" {
  with_server(() => {
    hunt = open(one_build)
    _ = report(claim_from(hunt, "a"), "pass")
    for trial in List.filled_by(3, _ => claim_from(hunt, "b")) { _ = report(trial, "unusable") }
    expect standings_of(hunt) == [(true, false)]
    expect anonymous().get("{hunt}/builds").json_at("builds.0.results")
      == `{"passes":1,"crashes":0,"unusable":3}`
    expect status_of(hunt) == "confirming"
    expect refusal(hunt, "b") == "nothing_to_run"
    expect claim_from(hunt, "a").int_at("build") == 7
  })
}

test "names that differ at all are different consoles, and a name only counts in its own hunt" {
  with_server(() => {
    (hunt, other) = (open(one_build), open(one_build))
    _ = report(claim_from(hunt, "runner"), "pass")
    _ = report(claim_from(hunt, "é"), "unusable")
    for name in ["É", "é ", "e\u{301}", "é\u{0}"] { expect claim_from(hunt, name).status() == 201 }
    expect refusal(hunt, "é") == "nothing_to_run"
    expect claim_from(other, "é").status() == 201
  })
}

test "a lone console is sent back to a build until most of its results are unusable" {
  with_server(() => {
    hunt = open(one_build)
    for outcome in ["pass", "pass", "unusable", "unusable"] {
      _ = report(claim_from(hunt), outcome)
    }

    expect status_of(hunt) == "confirming"
    expect report(claim_from(hunt), "unusable").int_at("build") == 7
    expect status_of(hunt) == "stuck"
  })
}

test "two consoles outvote a third, in any order and after a restart" {
  with_server(() => {
    hunt = open(one_build)
    trials = ["a", "b", "c"].map(console => claim_from(hunt, console))
    for n in each([0, 1, 2], [0, 2, 1], [1, 0, 2], [1, 2, 0], [2, 0, 1], [2, 1, 0]) {
      _ = report(trials[n], if n == 0 { "pass" } else { "unusable" })
    }

    if each(false, true) { restart() }
    expect standings_of(hunt) == [(false, false)] and status_of(hunt) == "stuck"
  })
}

test "a console that can run nothing doesn't block a build that another has run" {
  with_server(() => {
    hunt = open(`"first_build":1,"last_build":2,"crash_rate":0.1`)
    var passes = 0
    while passes < 4 {
      trial = claim_from(hunt, "a")
      if trial.int_at("build") == 2 { continue }
      _ = report(trial, "pass")
      passes += 1
    }

    expect run_until_refused(hunt, ["b"], _ => :unusable).count(build => build == 1) == 1
    expect anonymous().get("{hunt}/builds").json_at("builds.0.usable") == "true"
    expect status_of(hunt) == "searching"
    expect refusal(hunt, "b") == "nothing_to_run"
  })
}

test "a console that can run nothing doesn't end a hunt that another could narrow down" {
  set_time_limit(120s)
  with_server(() => {
    hunt = open(`"first_build":1,"last_build":400,"crash_rate":0.2`)
    _ = report(claim_from(hunt, "a"), "crash")
    failed = run_until_refused(hunt, ["b"], _ => {
      expect status_of(hunt) != "found"
      :unusable
    })

    expect Set.of(failed).size == failed.size
    expect status_of(hunt) != "found" and refusal(hunt, "b") == "nothing_to_run"
    _ = run_until_refused(hunt, ["a"], build => true_outcome(build, culprit: 100))
    expect status_of(hunt) == "found" and leader_of(hunt) == (100, 100)
  })
}

test "a hunt that one console left stuck takes a second console's word, and no third" {
  with_server(() => {
    hunt = open(one_build)
    _ = report(claim_from(hunt, "a"), "unusable")
    expect standings_of(hunt) == [(false, true)]
    expect status_of(hunt) == "stuck" and refusal(hunt, "a") == "stuck"
    second = claim_from(hunt, "b")
    expect second.int_at("build") == 7 and status_of(hunt) == "confirming"
    expect refusal(hunt, "a") == "nothing_to_run"
    _ = report(second, "unusable")
    expect standings_of(hunt) == [(false, false)]
    expect status_of(hunt) == "stuck" and refusal(hunt, "c") == "stuck"
  })
}

test "a second console narrows down what one console found" {
  with_server(() => {
    hunt = found_by_one_console()
    second = claim_from(hunt, "b")
    expect second.int_at("build") == 1 and status_of(hunt) == "confirming"
    _ = report(second, "crash")
    expect status_of(hunt) == "found" and leader_of(hunt) == (1, 1)
    expect anonymous().get(hunt).int_at("suspects.0.builds_in_doubt") == 0
  })
}

test "a build in doubt that has crashed is counted, but needs no second word" {
  with_server(() => {
    hunt = open(one_build)
    trials = List.filled_by(3, _ => claim_from(hunt, "a"))
    _ = claim_from(hunt, "b")
    for n, outcome in ["crash", "unusable", "unusable"] { _ = report(trials[n], outcome) }
    expect anonymous().get(hunt).int_at("suspects.0.builds_in_doubt") == 1
    expect status_of(hunt) == "found" and refusal(hunt, "b") == "found"
  })
}

test "a closed hunt takes no second word" {
  with_server(() => {
    hunt = found_by_one_console()
    _ = close(hunt)
    expect refusal(hunt, "b") == "closed" and status_of(hunt) == "found"
  })
}

test "consoles that ask at the same time each get another build in doubt" {
  with_server(() => {
    hunt = open(`"first_build":1,"last_build":3,"crash_rate":0.01`)
    expect run_until_refused(hunt, ["a"], _ => :unusable).sorted() == [1, 2, 3]
    builds =
      simulate(only: [], () => tasks.map_index(3, n => claim_from(hunt, "b{n}").int_at("build")))
    expect builds.sorted() == [1, 2, 3]
  })
}
