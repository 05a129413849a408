// Requests that are sent again with an idempotency key.
import server/scenarios { anonymous, stored_rows }
import /src/main
import ./helpers {
  claim_from, conflict_code, easy_hunt, exclude, keyed_client, lift, open, report, two_builds,
  with_server,
}

with scenarios

test "a claim that is sent again with its idempotency key gets the same trial" {
  with_server(() => {
    hunt = open(easy_hunt)
    console = keyed_client()
    first = console.post("{hunt}/trials", `{"console":"bench-1"}`)
    expect console.post("{hunt}/trials", `{"console":"bench-1"}`).body == first.body
    expect stored_rows("trials").size == 1
  })
}

// Only a proxy can give a scene's clients different addresses.
test "an idempotency key only gets its first reply at the address that first sent it" {
  scenarios.run(main.main, settings: ["STET_BEHIND_PROXY=http", "HOSTS=127.0.0.1"], () => {
    hunt = open(easy_hunt)
    here = keyed_client().with_header("x-forwarded-for", "192.0.2.1")
    moved = keyed_client().with_header("x-forwarded-for", "192.0.2.2")
    first = here.post("{hunt}/trials", `{"console":"a"}`)
    expect conflict_code(moved.post("{hunt}/trials", `{"console":"a"}`)) == "unsure"
    expect anonymous().get(hunt).int_at("running") == 1
    expect here.post("{hunt}/trials", `{"console":"a"}`).body == first.body

    // This is how README.md tells the console to find its trial.
    expect anonymous().get("{hunt}/trials?console=a").json_at("trials") == "[{first.body}]"

    expect conflict_code(here.post("{hunt}/trials", `{"console":"b"}`)) == "key_reused"
    expect moved.post("{hunt}/trials", `{"console":"b"}`).status() == 201
  })
}

test "a claim that is repeated after its console is excluded adds no trial" {
  with_server(() => {
    hunt = open(easy_hunt)
    console = keyed_client()
    first = console.post("{hunt}/trials", `{"console":"b"}`)
    _ = exclude(hunt, "console", "b")
    expect console.post("{hunt}/trials", `{"console":"b"}`).body == first.body
    expect stored_rows("trials").size == 1 and anonymous().get(hunt).int_at("running") == 0
  })
}

test "an exclusion that is sent again with its key gets its first reply, even once it's lifted" {
  with_server(() => {
    hunt = open(two_builds)
    _ = claim_from(hunt, "a")
    (path, body) = ("{hunt}/exclusions", `{"console":"a","reason":"Faulty"}`)
    first = keyed_client().post(path, body)
    again = keyed_client().post(path, body)
    expect first.status() == 201 and again.status() == 201 and again.body == first.body
    expect conflict_code(anonymous().post(path, body)) == "already_excluded"

    _ = lift(first)
    late = keyed_client().post(path, body)
    expect late.status() == 201 and late.body == first.body
    expect anonymous().get(path).int_at("exclusions.size") == 1
    expect claim_from(hunt, "a").status() == 201
  })
}

test "whatever fails, a trial that was handed out is kept, and a retry doesn't add another" {
  with_server(() => {
    hunt = open(easy_hunt)
    console = keyed_client()
    first = simulate(() => console.post("{hunt}/trials", `{"console":"bench-1"}`))
    retry = console.post("{hunt}/trials", `{"console":"bench-1"}`)
    if first.end is :status(201) { expect retry.body == first.body }
    expect report(retry, "pass").status() == 200
    expect anonymous().get("{hunt}/trials").int_at("trials.size") == 1
  })
}
