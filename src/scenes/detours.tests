// Working around a long run of unusable builds.
import server/scenarios
import ./helpers {
  claim_from, exclude_trial, leader_of, open, run_installed, run_until_refused, status_of,
  true_outcome, with_server,
}

with scenarios

const frequent_crash = `"first_build":1,"last_build":400,"crash_rate":0.9`

test "a long run of unusable builds isn't tried one by one" {
  with_server(() => {
    hunt = open(frequent_crash)
    (culprit, consoles) = (each(50, 350), each(1, 2))
    _ = run_until_refused(hunt, ["a", "b"][..consoles], limit: 50 * consoles, build => {
      true_outcome(build, culprit, broken: [(101, 300)])
    })

    expect status_of(hunt) == "found" and leader_of(hunt) == (culprit, culprit)
  })
}

test "a run that is nearly all of the largest hunt isn't tried one by one either" {
  with_server(() => {
    hunt = open(`"first_build":1,"last_build":5000,"crash_rate":0.9`)
    _ = run_until_refused(hunt, ["a", "b"], limit: 150, build => {
      true_outcome(build, culprit: 50, broken: [(101, 4900)])
    })

    expect status_of(hunt) == "found" and leader_of(hunt) == (50, 50)
  })
}

test "a culprit between two runs of unusable builds is found without trying either one by one" {
  with_server(() => {
    hunt = open(frequent_crash)
    _ = run_until_refused(hunt, ["a"], limit: 50, build => {
      true_outcome(build, culprit: 265, broken: [(101, 250), (281, 380)])
    })

    expect status_of(hunt) == "found" and leader_of(hunt) == (265, 265)
  })
}

test "a culprit inside a run of unusable builds is still found" {
  with_server(() => {
    hunt = open(frequent_crash)
    _ = run_until_refused(hunt, ["a"], limit: 220, build => {
      true_outcome(build, culprit: 200, broken: [(101, 300)])
    })

    (first, last) = leader_of(hunt)
    expect status_of(hunt) == "found" and first <= 200 and last == 301
  })
}

test "a culprit inside a run that ends the range leaves the hunt stuck, after few other trials" {
  with_server(() => {
    hunt = open(`"first_build":1,"last_build":150,"crash_rate":0.9`)
    _ = run_until_refused(hunt, ["a"], limit: 120, build => {
      true_outcome(build, culprit: 100, broken: [(51, 150)])
    })

    (first, last) = leader_of(hunt)
    expect status_of(hunt) == "stuck" and first <= 100 and last == 150
  })
}

test "a console only avoids four neighbors that it may not be handed itself" {
  with_server(() => {
    hunt = open(`"first_build":1,"last_build":400,"crash_rate":0.999999`)
    trials = List.filled_by(4, n => run_installed(hunt, "a", 200 + n, "unusable"))
    (console, excludes_last, next_build) =
      each(("a", false, 100), ("b", false, 200), ("a", true, 199))
    if excludes_last { _ = exclude_trial(hunt, trials[3]) }
    expect claim_from(hunt, console).int_at("build") == next_build
  })
}
