// Runs the largest hunt that the limits allow through the built server, over real sockets and
// files.
import exec
import settings
import tasks
import web
import ./client {
  Builds, Hunts, Report, Trial, builds, check_exclusion, check_refusals_are_quick, claim_trial,
  expect_culprit, open_hunt, run_trial, start,
}

const max_running = 500
const consoles = 10

// Planning is slowest if each running trial is on its own build, at the newest end of the range.
// Only consoles that stay on their builds can bring that about.
fn check_installed_builds(api: web.Client) {
  hunt = open_hunt(api)
  console = "💾".repeat(100)
  for n in 0..max_running - 1 {
    if claim_trial(api, hunt, 429, console, builds - n)?.build != builds - n {
      panic("a console didn't stay on its build")
    }
  }

  if claim_trial(api, hunt, 429, console, 999_999_999_999_999) is none {
    panic("a console with another hunt's build got no trial")
  }

  if claim_trial(api, hunt, 429, console, 1) is not none { panic("a busy hunt gave a trial") }
}

fn main() {
  url = settings.url("URL") else panic("URL isn't set")
  api = web.Client { site: web.site(url) }
  var server = start()

  for _ in 0..100 { _ = open_hunt(api) }
  if api.get_json<Hunts>("/hunts?limit=100").hunts.size != 100 { panic("a hunt is missing") }

  // The consoles ask together until the hunt is full.
  hunt = open_hunt(api)
  claimed = tasks.map_index(consoles, _ => {
    var trials = List<Trial>()
    while claim_trial(api, hunt, 429) is some(trial) { trials.push(trial) }
    trials
  })

  if claimed.sum(trials => trials.size) != max_running { panic("the limit on trials is wrong") }
  check_refusals_are_quick(api, hunt, 429)
  if api.get_json<Builds>("/hunts/{hunt}/builds").builds.size != builds {
    panic("a build is missing")
  }

  if api.get_json<Report>("/hunts/{hunt}?suspects={builds}").suspects.size != builds {
    panic("a suspect is missing")
  }

  // Two consoles send each result at about the same time, and one then finishes the hunt.
  _ = tasks.map_index(2 * consoles, n => {
    for trial in claimed[n / 2] { run_trial(api, trial) }
  })

  var trial_count = max_running
  while claim_trial(api, hunt, 409) is some(trial) {
    run_trial(api, trial)
    trial_count += 1
    if trial_count > 2 * max_running { panic("the hunt doesn't end") }
  }

  _ = exec.stop(server, :kill, 0s)
  server = start()
  report = api.get_json<Report>("/hunts/{hunt}")
  if report.results.passes + report.results.crashes != trial_count { panic("the count is wrong") }
  expect_culprit(report)
  check_exclusion(api, hunt, "bench", trial_count)
  check_installed_builds(api)

  if exec.stop(server, :term, 10s) is not :exited(0) { panic("the server didn't stop cleanly") }
}
