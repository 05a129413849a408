// These tests run the real server on a simulated network, disk and clock.
import server/scenarios { Reply, anonymous, kill, start, stored_rows }

with scenarios

fn with_server(scenario: fn()) { scenarios.run(main, scenario) }

// `fields` is the JSON for everything but the title.
fn post_hunt(fields: Str) -> Reply {
  anonymous().post("/hunts", "\{\"title\":\"Crash on waking\",{fields}}")
}

test "a hunt survives a restart" {
  with_server(() => {
    expect post_hunt(`"first_build":100,"last_build":499,"crash_rate":0.2`).status() == 201
    kill()
    start([])
    expect stored_rows("hunts").size == 1
  })
}

test "a hunt needs a range in order and a rate that is neither 0 nor 1" {
  with_server(() => {
    for fields in [
      `"first_build":5,"last_build":4,"crash_rate":0.2`,
      `"first_build":-1,"last_build":4,"crash_rate":0.2`,
      `"first_build":0,"last_build":5000,"crash_rate":0.2`,
      `"first_build":1,"last_build":4,"crash_rate":0`,
      `"first_build":1,"last_build":4,"crash_rate":1`,
      `"first_build":1,"last_build":4`,
    ] {
      expect post_hunt(fields).status() == 400
    }

    expect post_hunt(`"first_build":4,"last_build":4,"crash_rate":0.999999`).status() == 201
    expect post_hunt(`"first_build":1,"last_build":5000,"crash_rate":0.000001`).status() == 201
  })
}
