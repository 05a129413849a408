// Consoles that stay on the build that they have installed.
import tasks
import server/scenarios { anonymous, move_clock, stored_rows }
import ./helpers {
  claim_from, claim_on, conflict_code, easy_hunt, exclude, exclude_trial, hundred_builds,
  keyed_client, open, report, restart, run_installed, status_of, two_builds, with_server,
}

with scenarios

// Claims with this build installed, and returns the build that is handed out.
fn build_for(hunt: Str, console: Str, installed: Int) -> Int {
  claim_on(hunt, console, installed).int_at("build")
}

test "each console stays on its installed build for three trials" {
  with_server(() => {
    hunt = open(hundred_builds)
    for _ in 0..3 { _ = run_installed(hunt, "a", 10, "pass") }
    fourth = if each(true, false) { claim_on(hunt, "a", 10) } else { claim_from(hunt, "a") }
    expect fourth.int_at("build") == 100
    expect build_for(hunt, "b", 10) == 10
  })
}

test "running trials count toward the three, even after a restart, unless they're set aside" {
  with_server(() => {
    hunt = open(hundred_builds)
    trials = List.filled_by(3, _ => claim_on(hunt, "a", 10))
    expect trials.all(trial => trial.status() == 201 and trial.int_at("build") == 10)
    expect anonymous().get(hunt).int_at("running") == 3
    restart()
    expect build_for(hunt, "a", 10) != 10
    _ = exclude_trial(hunt, trials[each(0..3)])
    expect build_for(hunt, "a", 10) == 10
  })
}

test "the three trials include expired and planned ones, but not those of another hunt" {
  with_server(() => {
    (other, hunt) = (open(easy_hunt), open(easy_hunt))
    for _ in 0..3 { expect build_for(other, "a", 300) == 300 }
    expect claim_from(hunt, "a").int_at("build") == 300
    expect build_for(hunt, "a", 300) == 300
    move_clock(2h)
    expect build_for(hunt, "a", 300) == 300
    expect build_for(hunt, "a", 300) != 300
  })
}

test "claims that a console sends together get its installed build just three times" {
  with_server(() => {
    hunt = open(hundred_builds)
    builds = simulate(only: [], () => tasks.map_index(5, _ => build_for(hunt, "a", 10)))
    expect builds.count(build => build == 10) == 3
  })
}

test "a claim that is sent again with its idempotency key counts once toward the three" {
  with_server(() => {
    hunt = open(hundred_builds)
    console = keyed_client()
    replies =
      List.filled_by(4, _ => console.post("{hunt}/trials", `{"console":"a","installed":10}`))
    expect replies.all(reply => reply.body == replies[0].body)
    expect List.filled_by(3, _ => build_for(hunt, "a", 10) == 10) == [true, true, false]
  })
}

test "no console stays on a build that has crashed, unless the crash is set aside" {
  with_server(() => {
    hunt = open(hundred_builds)
    crashed = run_installed(hunt, "a", 60, "crash")
    expect build_for(hunt, "a", 60) < 60 and build_for(hunt, "b", 60) < 60
    _ = if each(true, false) { exclude_trial(hunt, crashed) } else { exclude(hunt, "console", "a") }
    expect build_for(hunt, "b", 60) == 60
  })
}

test "a console only stays on its build while the hunt is searching" {
  with_server(() => {
    hunt = open(two_builds + `,"confidence":0.6`)
    expect report(claim_from(hunt, "a"), "pass").int_at("build") == 1
    expect status_of(hunt) == "confirming"
    expect report(claim_on(hunt, "a", 1), "crash").int_at("build") == 2
    expect conflict_code(claim_on(hunt, "a", 1)) == "found"
  })
}

test "a console doesn't stay on a build that is out of range" {
  with_server(() => {
    installed = each(0, 100, 101, 500, 501, 999_999_999_999_999)
    expect build_for(open(easy_hunt), "a", installed)
      == if installed == 101 or installed == 500 { installed } else { 300 }
  })
}

test "a console doesn't stay on a build that is ruled out, that it rejects or that is blocked" {
  with_server(() => {
    hunt = open(hundred_builds)
    _ = run_installed(hunt, "a", 60, "crash")
    expect build_for(hunt, "a", 61) < 60

    // Build 2 is then in doubt, so another console may stay on it, until two reject it.
    _ = run_installed(hunt, "a", 2, "unusable")
    expect build_for(hunt, "a", 2) != 2
    _ = run_installed(hunt, "b", 2, "unusable")
    expect build_for(hunt, "c", 2) != 2
  })
}

test "a console with nothing to run can't stay on the newest suspect" {
  with_server(() => {
    hunt = open(two_builds)
    _ = run_installed(hunt, "a", 2, "pass")
    _ = run_installed(hunt, "b", 1, "pass")
    _ = run_installed(hunt, "a", 1, "unusable")
    expect status_of(hunt) == "searching"
    expect conflict_code(claim_on(hunt, "a", 2)) == "nothing_to_run"
  })
}

test "a busy hunt refuses a console that has a build installed" {
  set_time_limit(120s)
  with_server(() => {
    hunt = open(hundred_builds)
    for _ in 0..500 { expect claim_from(hunt, "a").status() == 201 }
    refused = claim_on(hunt, "b", 10)
    expect refused.status() == 429 and refused.text_at("error") == "busy"
  })
}

test "an installed build is null or a build's number" {
  with_server(() => {
    hunt = open(two_builds)
    for installed in [`"1"`, "1.5", "-1", "1000000000000000", "true", "[1]"] {
      body = `{"console":"a","installed":` + installed + "}"
      expect anonymous().post("{hunt}/trials", body).status() == 400
    }

    expect stored_rows("trials").is_empty()
    expect anonymous().post("{hunt}/trials", `{"console":"a","installed":null}`).int_at("build")
      == 1
  })
}
