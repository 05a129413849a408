# Crash hunt

An HTTP service that sends test consoles to the builds most likely to show where an occasional
crash began. An engineer opens a hunt, consoles claim trials and report how they ended, and the
service ranks the suspects.

## Running it

    stet build
    tmp/main

It listens on `HOST:PORT` (127.0.0.1:8080) and keeps its data in the folder `DATA` (data/). If it's
called by a name, list that in `HOSTS`. **Nobody signs in,** so keep it on a network that you trust.

    hunt=$(curl -s 127.0.0.1:8080/hunts --json '{"title": "Crash on waking",
      "first_build": 1200, "last_build": 1599, "crash_rate": 0.2}' | cut -d'"' -f4)
    trial=$(curl -s 127.0.0.1:8080/hunts/$hunt/trials --json '{"console": "bench-1"}' | cut -d'"' -f4)
    curl -X PUT 127.0.0.1:8080/trials/$trial/result --json '{"outcome": "crash"}'
    curl "127.0.0.1:8080/hunts/$hunt?suspects=1"

## Routes

| Route | What it does |
|-|-|
| `POST /hunts` | Opens a hunt. It takes `title`, `first_build`, `last_build` (both may be the culprit) and `crash_rate`, and optionally `confidence` (0.95) and `trial_seconds` (3600) |
| `GET /hunts` | Lists the hunts, newest first |
| `GET /hunts/:id?suspects=10` | Reports the status, the totals and the likeliest suspects |
| `GET /hunts/:id/builds` | Gives each build's probability and results |
| `GET /hunts/:id/trials?build=N` | Lists the trials, or just one build's |
| `POST /hunts/:id/trials` | Takes a `console` name, and returns a new trial with its `id` and `build`. If there's nothing to try, it's a 409 whose `error` is `found`, `stuck` or `closed`, or a 429 `busy` |
| `PUT /trials/:id/result` | Takes an `outcome` of `pass`, `crash` or `unusable`. It's safe to send again, and a different outcome gets 409 |
| `POST /hunts/:id/close` | Stops handing out trials |
| `GET /healthz` | Says that the service is up |

The lists of hunts and trials take `limit` (up to 100) and `from`, which is the last page's `next`.
To retry a `POST` safely, send it with an `idempotency-key` header. A hunt can have 5,000 builds and
500 running trials.

A suspect is one build, or a run from `first_build` to `last_build` that unusable builds make
indistinguishable. Its `evidence` counts the results of its `own_builds`, of the `previous_build`
and of all `later_builds`. A hunt's `status` is one of these:

- `searching`: no suspect has reached the hunt's `confidence`.
- `confirming`: the first suspect has, but it has yet to crash, so consoles are sent to it.
- `stuck`: the first suspect has, but nothing has crashed and all of its builds are unusable.
- `found`: the first suspect has, and it has crashed.

## How it chooses

Every build starts equally likely. Builds before the culprit are taken never to crash, and the rest
to crash at one rate. The engineer's rate only weighs as much as one crash, and the probabilities
allow for its being wrong (src/odds.stet). A console gets the build whose result should say the most
beyond what the running trials will say, except that some early trials go to the newest suspect to
measure the rate (src/planner.stet).

In simulated hunts of 100 builds with four consoles, 99% named the right suspect when the guess was
right or three times too low, 95% when it was three times too high, and about 90% at ten times. So
if in doubt, guess low. With a guess of 0.3, they took about 70 trials if that was the true rate,
and 185 if it was 0.1.

## What's proved, and what's only tested

Proved:
- A build's probability is 0 if an earlier build has crashed, and otherwise it's above 0.
- Each build that isn't ruled out is in exactly one suspect. Neighbors share a suspect just when the
  earlier one is unusable.
- A hunt is only `found` if its first suspect has crashed and its probability meets the confidence.
- No new trial is of a build that is out of range, unusable or ruled out, or is for a closed hunt.
- A trial's first result is accepted however late it is, unless it can't be saved. No route can
  change it, remove the trial, or leave a build's counts different from its trials' results. Those
  rules are also checked on every write.
- Two results give a build the same counts in either order, and an unusable report adds no pass or
  crash.

Only tested:
- The values of the probabilities and of the planner's gains, against plain models. That includes
  that an unusable report moves no probability.
- The vote on whether a build is usable, the ranking of the suspects, and that a hunt that is
  searching or confirming has a trial to give.
- That the replies show what was worked out, and are the same for any order of the results.
- Expiry, consoles that act at the same time, and recovery from crashes and disk faults.
- The largest hunt, on the built program. A claim took up to 30 ms there.
