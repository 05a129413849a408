// Opening, keeping and closing a hunt.
import server/scenarios { anonymous, move_clock }
import ./helpers {
  claim_from, close, easy_hunt, float_at, leader_of, open, post_hunt, report, restart, status_of,
  two_builds, with_server,
}

with scenarios

test "a hunt needs a range in order, and a rate and a confidence that are neither 0 nor 1" {
  with_server(() => {
    for fields in [
      `"first_build":5,"last_build":4,"crash_rate":0.2`,
      `"first_build":-1,"last_build":4,"crash_rate":0.2`,
      `"first_build":0,"last_build":5000,"crash_rate":0.2`,
      `"first_build":1,"last_build":4,"crash_rate":0`,
      `"first_build":1,"last_build":4,"crash_rate":1`,
      `"first_build":1,"last_build":4`,
      `"first_build":1,"last_build":4,"crash_rate":0.2,"confidence":0`,
      `"first_build":1,"last_build":4,"crash_rate":0.2,"confidence":1`,
    ] {
      expect post_hunt(fields).status() == 400
    }

    expect post_hunt(`"first_build":4,"last_build":4,"crash_rate":0.999999`).status() == 201
    expect post_hunt(`"first_build":1,"last_build":5000,"crash_rate":0.000001`).status() == 201
  })
}

test "a title has 1 to 200 characters, and a trial runs for 1 second to 30 days" {
  with_server(() => {
    for (size, status) in [(0, 400), (200, 201), (201, 400)] {
      expect post_hunt(two_builds, title: "é".repeat(size)).status() == status
    }

    for (seconds, status) in [(0, 400), (1, 201), (2_592_000, 201), (2_592_001, 400)] {
      expect post_hunt("{two_builds},\"trial_seconds\":{seconds}").status() == status
    }
  })
}

test "a hunt may go up to the largest build number, and no further" {
  with_server(() => {
    hunt = open(`"first_build":999999999999998,"last_build":999999999999999,"crash_rate":0.5`)
    earlier = 999_999_999_999_998
    expect report(claim_from(hunt), "crash").int_at("build") == earlier
    expect status_of(hunt) == "found" and leader_of(hunt) == (earlier, earlier)
    shown = anonymous().get(hunt)
    expect shown.int_at("suspect_count") == 1 and float_at(shown, "suspects.0.probability") == 1.0

    too_far = `"first_build":999999999999999,"last_build":1000000000000000,"crash_rate":0.5`
    expect post_hunt(too_far).status() == 400
  })
}

test "a hunt survives a restart" {
  with_server(() => {
    hunt = open(easy_hunt)
    _ = report(claim_from(hunt), "crash")
    _ = claim_from(hunt)
    before = anonymous().get(hunt)
    expect before.int_at("earliest_crash") == 300 and before.int_at("running") == 1
    restart()
    expect anonymous().get(hunt).body == before.body
  })
}

test "a closed hunt hands out no trials, but still counts those that were running" {
  with_server(() => {
    hunt = open(easy_hunt)
    trial = claim_from(hunt)
    expect anonymous().get(hunt).json_at("closed_at") == "null"
    closed_at = close(hunt).text_at("closed_at")
    move_clock(1m)
    expect close(hunt).text_at("closed_at") == closed_at
    expect claim_from(hunt).text_at("error") == "closed"
    expect report(trial, "crash").status() == 200
    expect anonymous().get(hunt).int_at("suspect_count") == 200
    expect close("/hunts/unknown").status() == 404
  })
}
