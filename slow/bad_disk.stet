// Lets a console with a bad disk loose on the largest hunt. It's too slow for the gate, so run it
// by hand, after `stet build`:
//
//     PROGRAM=tmp/main DATA=$(mktemp -d) URL=http://127.0.0.1:8080 stet run slow/bad_disk.stet
import exec
import settings
import web
import ../test/client {
  Report, check_exclusion, check_refusals_are_quick, claim_trial, expect_culprit, open_hunt,
  run_trial, send_result, start,
}

// A console with the longest name fails all that it's given. It's excluded and let back, and
// another then finds the culprit.
fn check_bad_disk(api: web.Client) {
  hunt = open_hunt(api)
  faulty = "💾".repeat(100)
  var failed = Set<Int>()
  while claim_trial(api, hunt, 409, faulty) is some(trial) {
    if not failed.add(trial.build) { panic("a console was sent back to a build that it rejects") }
    send_result(api, trial, "unusable")
  }

  check_refusals_are_quick(api, hunt, 409, faulty)
  check_exclusion(api, hunt, faulty, failed.size)
  first = claim_trial(api, hunt, 409) else panic("a second console got no trial")
  if api.get_json<Report>("/hunts/{hunt}").status != "confirming" { panic("the hunt didn't wait") }
  check_refusals_are_quick(api, hunt, 409, faulty)

  run_trial(api, first)
  for _ in 0..100 { run_trial(api, claim_trial(api, hunt, 409) else break) }
  expect_culprit(api.get_json<Report>("/hunts/{hunt}"))
}

fn main() {
  url = settings.url("URL") else panic("URL isn't set")
  server = start()
  check_bad_disk(web.Client { site: web.site(url) })
  if exec.stop(server, :term, 10s) is not :exited(0) { panic("the server didn't stop cleanly") }
}
