# Crash hunt

This HTTP service finds the build that introduced a crash, when the crash only happens now and then.
Ordinary bisection fails on such a crash, because a bad build often passes.

An engineer opens a *hunt* over a range of numbered builds, with a rough guess at how often a bad
build crashes. Each test console claims a *trial*, tries the build that it's handed and reports
`pass`, `crash`, or `unusable` if it couldn't run the build. The service ranks the *suspects*, and
hands out the trials that should say the most, until one is likely enough to name as the culprit.

## Running a hunt

Build the service and start it:

    stet build
    tmp/main

It listens on `HOST:PORT` (127.0.0.1:8080) and keeps its data in the folder `DATA` (data/). If it's
called by a name, list that in `HOSTS`. **Nobody signs in,** so keep it on a network that you trust.

Then run this in another shell, with curl and jq installed. It opens a hunt of builds 1 to 20, and
plays a pretend console on which builds from 13 on crash in every second trial. The console claims
and reports until it's refused.

```sh
url=http://127.0.0.1:8080
hunt=$(curl -s $url/hunts --json '{"title": "Crash on waking",
  "first_build": 1, "last_build": 20, "crash_rate": 0.5}' | jq -r .id)

count=0
while trial=$(curl -sf $url/hunts/$hunt/trials --json '{"console": "bench-1"}'); do
  id=$(echo "$trial" | jq -r .id)
  build=$(echo "$trial" | jq .build)
  count=$((count + 1))
  outcome=pass
  if [ $build -ge 13 ] && [ $((count % 2)) -eq 0 ]; then outcome=crash; fi
  curl -s -o /dev/null -X PUT $url/trials/$id/result --json "{\"outcome\": \"$outcome\"}"
  echo "Trial $count, build $build: $outcome"
done

curl -s "$url/hunts/$hunt?suspects=1" | jq '{status, suspects}'
```

After 20 trials, it prints the verdict, which is shortened here:

```json
{"status": "found", "suspects": [{
  "first_build": 13, "last_build": 13, "probability": 0.955, "builds_in_doubt": 0,
  "evidence": {
    "previous_build": {"passes": 8, "crashes": 0, "unusable": 0},
    "own_builds": {"passes": 2, "crashes": 2, "unusable": 0},
    "later_builds": {"passes": 1, "crashes": 2, "unusable": 0}}}]}
```

### Reading the verdict

`found` means that the first suspect has crashed, and that its `probability` meets the hunt's
confidence, which is 0.95 by default. Here that suspect is just build 13. If unusable builds leave
several indistinguishable, they're one suspect, from `first_build` to `last_build`.

The `evidence` says why. Build 13 crashed (`own_builds`), so the crash began no later. Build 12
passed eight times (`previous_build`), so it probably began no earlier. The `later_builds` show how
often a bad build crashes.

A verdict can still be wrong. A high guess at the rate makes it too sure (see "How it chooses"), and
one false crash misleads it (see "Setting bad evidence aside"). If a hunt names the first build of
its range, the crash may have begun earlier still.

## What's proved, and what's only tested

`stet prove` checks the proofs, which hold for every input, and `stet test --scripts` runs the
tests. The numbers below are those of the rules in NOTES.md, and the later sections define the
terms. Counts and votes leave out the trials that are set aside. **No proof says that a probability,
the estimated rate or the choice of a build is a good one.**

These are proved of every route, including any that's added later, and also checked on every write:

- No route changes a result, removes a trial, a hunt or an exclusion, changes a hunt's settings or
  reopens it. An exclusion only changes by being lifted once (3, 8).
- When a result arrives, or one trial is set aside or let back, the counts of its build and its
  console move by just that result. Excluding a console, or lifting that, recounts it and no other.
  A build's vote is recounted whenever a console's counts for it change (3, 4).
- No trial is added in a closed hunt or for an excluded console, or of a build that is out of range,
  ruled out, rejected by its console, or unusable and not in doubt (5).

These are proved of the reports, given the saved counts and votes:

- A build's probability is 0 just when an earlier build has crashed (1). Unusable results move
  neither it nor the estimated rate (2).
- Rejected, unusable and in doubt mean what "Unusable builds" says, so one console alone can't keep
  the others from a build.
- Each build that isn't ruled out is in exactly one suspect, which it shares with the next just when
  it's unusable (2). A suspect's probability is the sum of its builds', allowing for rounding, and
  the likeliest is first.
- The status is as defined below. A `found` hunt's first suspect has crashed and meets the
  confidence (6). Once two consoles have trials that count, a hunt isn't `found` or `stuck` while
  that suspect needs a second word (7).
- The report and the list of builds show those suspects, probabilities and counts under the right
  build numbers.

These are proved of the other requests:

- A claim is accepted unless its hunt is unknown, closed or busy, its console is excluded or is
  found to be at a dead end, or it may be handed no build that would help. No refusal depends on
  `installed` (9), or does the slow work of planning.
- A claim saves the trial that it returns, and changes nothing else. The console stays on its build
  when "Staying on an installed build" says so, and otherwise gets the planner's choice. Once a
  suspect meets the confidence, only that suspect's builds are handed out.
- A trial's first result is accepted however late it is, and so is a repeat. Any hunt can be closed,
  and any exclusion lifted. An exclusion is saved unless what it names is unknown, or the same one
  is found to stand already.

The proofs cover calls that return, and take the store's word for its tables. So a request can still
fail if it can't be saved, or if the code panics. The last two lists are proved of the functions
that the routes call, and it's only tested that a route passes on what was sent and writes the JSON.

These are only tested, many of them against a plain model of a hunt (src/scenes/plain_hunt.tests):

- **Some of the counting,** whose answers the proofs take on trust: recounting a console's results,
  counting a build's vote, counting a console's trials toward its three, finding that an exclusion
  already stands, and counting each running trial once. So it isn't proved that an excluded
  console's results stop counting.
- The values of the probabilities, the estimated rate and the planner's gains, that exact ties show
  as ties, that a lone suspect meets any confidence, and how often a hunt names the right build.
- That the whole report is what the trials that aren't set aside would give alone, in any order (4).
- How a dead end weighs the probabilities, that few builds of a long unusable run are tried, and
  that a console with a bad disk doesn't widen the final suspect.
- The other lists, `results_set_aside`, the checks on input and idempotency keys. The limit on keys
  is the server library's, and was only tried by hand.
- Callers that act at the same time, recovery from crashes and disk faults (3), upgrading old data,
  that the checks on every write refuse a bad one, and the largest hunt.

## Routes

| Route | What it does |
|-|-|
| `POST /hunts` | Opens a hunt. It takes `title`, `first_build`, `last_build` (both may be the culprit) and `crash_rate`, and optionally `confidence` (0.95) and `trial_seconds` (3600) |
| `GET /hunts` | Lists the hunts, newest first |
| `GET /hunts/:id?suspects=10` | Reports the status, the totals and the likeliest suspects |
| `GET /hunts/:id/builds` | Gives each build's probability and results, and whether it's `usable` or `in_doubt` |
| `GET /hunts/:id/trials?build=N&console=NAME&outcome=crash` | Lists the trials, or just those that match any mix of these filters |
| `GET /hunts/:id/consoles` | Lists the consoles that have claimed trials, in order of name, with their results |
| `POST /hunts/:id/trials` | Takes a `console` name and optionally the build that it has `installed`, and returns a new trial with its `id` and `build`. If there's nothing to try, it's a 409 whose `error` is `found`, `stuck`, `closed`, `excluded` or `nothing_to_run`, or a 429 `busy` |
| `PUT /trials/:id/result` | Takes an `outcome` of `pass`, `crash` or `unusable`. It's safe to send again, and a different outcome gets 409 |
| `POST /hunts/:id/close` | Stops handing out trials |
| `POST /hunts/:id/exclusions` | Takes a `reason` of 1 to 500 characters, and either a `trial` id or a `console` name, and sets those trials aside. It's a 404 if the hunt has no such trial or console, and a 409 `already_excluded` if an exclusion of it still stands |
| `POST /exclusions/:id/lift` | Ends an exclusion, and sets its `lifted_at`. It's safe to send again |
| `GET /hunts/:id/exclusions` | Lists the exclusions, lifted or not, oldest first |
| `GET /healthz` | Says that the service is up |

The lists of hunts, trials, consoles and exclusions take `limit` (up to 100) and `from`, which is
the last page's `next`. A hunt can have 5,000 builds and 500 running trials. Lifting an exclusion
may take it past 500, and it's then `busy` until it's back under that.

A title has 1 to 200 characters, and a console's name 1 to 100. A build's number is from 0 to
999,999,999,999,999, `trial_seconds` is from 1 to 2,592,000 (30 days), and `suspects` is from 1 to
5,000. Anything else gets 400.

## Retrying a request

To retry a `POST` safely within a day, send it with an `idempotency-key` header. Keys belong to the
address that sends them, which consoles may share, so use a random one, such as a UUID. None of
these answers means that the hunt is over:

| A request under a key that has been used | From the same address | From another |
|-|-|-|
| The same request | Its first reply | 409 `unsure`, and nothing is done again |
| A different one | 409 `key_reused` | It's accepted, as if the key were new |

A console whose claim gets `unsure` already has a trial, so it shouldn't claim again. To find it,
read `GET /hunts/:id/trials?console=NAME` to its last page, and take the last trial whose `outcome`
is null. A result needs no key, since it's safe to send again from anywhere.

After 100,000 keys in a day, an address gets 429 `too_many` for each new key, in every hunt, until
older ones expire. Its repeats, and its requests with no key, still work.

## A hunt's status

A hunt's `status` is one of these:

- `searching`: no suspect has reached the hunt's `confidence`.
- `confirming`: the first suspect has, but it has yet to crash, so consoles are sent to it.
- `stuck`: the first suspect has, but nothing has crashed and all of its builds are unusable.
- `found`: the first suspect has, and it has crashed.

Once two consoles have claimed trials, a hunt is also `confirming`, instead of `stuck` or `found`,
while its first suspect needs a second word (see below).

Once the first suspect meets the confidence, consoles are only handed its builds that are in doubt,
and its last if that is usable, and never one that has crashed.

**Rounding:** a suspect's probability that is less than one part in a billion below the confidence,
or below another suspect's, is raised to it. So an exact confidence is met, and of two suspects that
tie, the later is listed first. The arithmetic may be off by more than that with a `crash_rate` of
about 0.00001 or less, or after some 100,000 results.

## Staying on an installed build

Installing a build takes time, so a claim may say which one is on the console now:

    curl $url/hunts/$hunt/trials --json '{"console": "bench-1", "installed": 13}'

While the hunt is `searching`, the console is handed that build, until it has had three trials of it
or the build has crashed on any console. All of its trials of that build in this hunt count, whether
they're running, expired or reported, and however they were handed out, unless they're set aside.

Otherwise the claim is answered as if it had no `installed`, so always read the reply's `build`. The
same goes if the installed build is out of range, ruled out, rejected by that console, or unusable
and not in doubt (see below). `installed` never changes whether a claim is refused, or why. It's a
build's number, or null for none, and anything else gets 400.

**A lab may then need more trials, in exchange for fewer installs.** In 200 simulated hunts of 400
builds, with eight consoles and a rate of 0.2, a hunt took about 149 trials instead of 141, and 61
installs instead of 110.

## Unusable builds

A console's name identifies it within a hunt, and names are compared exactly. A console *rejects* a
build while over half of its own results for it are `unusable`, and it's never handed a build that
it rejects. A build is *unusable* while over half of the consoles with a result for it reject it.

An unusable build that only one console rejects is *in doubt*, and a suspect's `builds_in_doubt`
counts those. While a hunt is `searching`, other consoles are handed such a build as readily as a
usable one.

A first suspect that meets the confidence *needs a second word* while it holds a build in doubt that
hasn't crashed. A console that doesn't reject all of those builds then gets one of them, even if the
hunt says `found` or `stuck`. It only says that while a single console has claimed trials, so that a
lab with one console still finishes.

If a hunt is `searching` or `confirming`, and a console rejects every build that would help, its
claim gets 409 `nothing_to_run`. It may ask again later. `closed`, `excluded` and `busy` come first.

This has limits. Two faulty consoles, or one under two names, can still block a build until an
engineer excludes them. And a hunt waits in `confirming` if no other console comes.

### A dead end

Take the earliest build that has crashed, with the unbroken run of builds just before it that a
console may not be handed. While the hunt is `searching`, that console also gets `nothing_to_run` if
those builds together meet the confidence, but no suspect would even with every earlier build ruled
out. The status doesn't change, and other consoles are judged separately.

So if a hunt is `searching` and its consoles get `nothing_to_run`, look at the trials of the builds
just before `earliest_crash`, with `trials?build=N`. Then do one of these:

- Bring a console that can run those builds, such as the one that passed them.
- If the consoles that rejected them have been repaired, exclude those `unusable` trials.
- If the console that passed them is gone, exclude it or those trials. The builds are then unusable,
  so the hunt can report them as one suspect. That drops real evidence, and you can lift it later.
- Close the hunt, and take its first few suspects together as the answer.

**The limit:** a console is kept while some suspect would meet the confidence, even if only just. If
the suspect would have exactly the confidence with every earlier build ruled out, passes only bring
it nearer, so the console gets trials almost without end.

### A long run of them

Once there are **four neighboring builds that a console may not be handed,** the search takes the
whole stretch around them to be broken, up to the nearest build on each side that has run and that
the console may be handed. When it would choose a build there, it works from the outside in instead:

1. It bisects the stretch's untried ends, the wider first, to find where the run begins and ends.
2. It tries the build after the run until that crashes, and the one before it for 5 / the estimated
   rate trials, in case the culprit is outside.
3. It tries the middle of the widest untried gap inside, in case there are two runs.

It stops as soon as the results point elsewhere. With builds 101 to 300 of 400 unusable and the
culprit at 50, one console needs 13 trials. This only chooses builds: none counts as unusable, or
joins a suspect, without a result that says so.

**The limit:** a culprit inside the run, or just after it, still costs a trial of each of its
builds, or two if a second word is needed. So may one on a very short row of usable builds between
two runs. The hunt ends once enough of the run is in one suspect, so that may leave out its first
few builds. If most numbers were never built, their gaps look like runs, and a hunt may take about
twice the trials that it would without this rule.

## Setting bad evidence aside

One false crash rules out every later build, the real culprit included. So before you trust a
verdict, see whose crashes it rests on:

    curl $url/hunts/$hunt/consoles

Suspect a console whose `earliest_crash` is well before every other's, or that has many more crashes
or `unusable` results than the rest. Look at its crashes, and at what other consoles saw on the
earliest of those builds. If they've passed it many times and never crashed, exclude the console:

    curl "$url/hunts/$hunt/trials?console=bench-1&outcome=crash"
    curl "$url/hunts/$hunt/trials?build=13"
    exclusion=$(curl -s $url/hunts/$hunt/exclusions \
      --json '{"console": "bench-1", "reason": "Crashes where others pass"}' | jq -r .id)

**Excluding a true crash misleads the hunt.** The passes stay, so it blames a later build than the
culprit, and it may do so with confidence. The crash is intermittent, so a few passes on other
consoles don't show that one was false. If you were wrong, lift the exclusion:

    curl -X POST $url/exclusions/$exclusion/lift

To drop just one result, send `trial` in place of `console`. That's also how to have a repaired
build tried again: exclude each trial in `trials?build=N&outcome=unusable`.

A trial is *set aside* while a standing exclusion names it or its console, and shows `set_aside`. It
then counts for nothing that this page describes, so builds may become suspects or usable again, and
a `found` hunt may go on. Its one result is still accepted and kept, and counts once it's no longer
set aside. The report's `results_set_aside` counts those results.

An excluded console's claims get 409 `excluded`, unless the hunt is `closed`. It can still claim in
other hunts. Excluding and lifting work in a closed hunt too, which stays closed.

A row in the list of consoles has `console`, `excluded`, `running`, `results`, `results_set_aside`
and `earliest_crash`. There alone, `results` and `earliest_crash` include what's set aside.

## How it chooses

Every build starts equally likely. Builds before the culprit are taken never to crash, and the rest
to crash at one rate. The engineer's rate weighs as one crash in 1/`crash_rate` trials, however
slowly a poor guess then wears off, and the probabilities allow for its being wrong (src/odds.stet).

A console that doesn't stay on its installed build gets the one whose result should say the most
beyond what the running trials will say, except that some early trials go to the newest build that
isn't ruled out, to measure the rate (src/planner.stet), and that it avoids long runs of unusable
builds (src/detour.stet).

Each cell below is from 1,000 simulated hunts of 100 builds at the default confidence, and says how
many named the right build, and how many trials they took on average. All of them said `found`.

| Guess | True rate | One console | Four consoles |
|-|-|-|-|
| 0.1 | 0.3 | 99% in 85 | 99% in 86 |
| 0.3 | 0.3 | 97% in 60 | 99% in 67 |
| 0.3 | 0.1 | 93% in 180 | 95% in 192 |
| 0.3 | 0.03 | 91% in 611 | 92% in 597 |
| 0.9 | 0.3 | **70%** in 43 | 96% in 63 |
| 0.9 | 0.09 | **83%** in 180 | 91% in 203 |

**A high guess can make the reported probability far too sure,** most of all with one console and a
guess near 1, where a pass or two seems to clear a build. The hunts that were right 70% of the time
all reported 0.95 or more.

A low guess costs trials instead of accuracy. With a true rate of 0.3, four consoles took about 85
trials for a guess of 0.1, 145 for 0.03, 280 for 0.01 and 1,800 for 0.001. So if in doubt, guess a
little low, but don't give a tiny rate to mean that you don't know.

## Speed

In a hunt of 5,000 builds, a claim took up to 40 ms, or about 1 ms if the console stayed on its
build. If 500 consoles are staying, each on another of the newest builds, a claim that needs
planning can take twice as long as it otherwise would. A refusal took about 2 ms, or 7 ms for a
console that rejects every build (slow/bad_disk.stet, which is run by hand).

Excluding that console, or lifting that, takes about 0.2 s, and other writes wait for it. The time
depends on the builds, and not on how many results there are. Results that are set aside don't slow
a claim or a report. Each excluded console may add about 3 µs, and each of its trials that would
still be running about 1 µs.

## Upgrading

Take a backup first, since an earlier release may be unable to open data that this one has used.

Data from before consoles voted on unusable builds is upgraded at the first start. Its hunts then
follow the rules above, so one that had ended may go on again. Data from before exclusions opens as
it is, with none.
