# Reviews

## 2027-01-07, at cfee8ce
One small bug, in retries. I found no lost result, panic or slow request, and no report that differs
from the rules.

### Bug: a claim that is retried from another address doesn't get its first reply
A console may well have a new address by the time it retries, as after waking or reconnecting.

    claim() { curl -s --interface $1 127.0.0.1:8080/hunts/$hunt/trials \
      -H 'idempotency-key: 3f0c1d0e-8a4b-4c57-9d1e-52b1a7c6e900' --json "{\"console\": \"$2\"}"; }
    claim 127.0.0.1 a   # 201, with a trial
    claim 127.0.0.2 a   # 409 unsure
    claim 127.0.0.2 b   # 201, with another trial

- **The right answer:** the second gets the first's reply, since NOTES.md says that a claim that is
  sent again with its key does. The third gets 409 `key_reused`, since README.md says that all
  consoles share one set of keys.
- **What it did:** the second got 409 `unsure`, which neither file mentions, and got it again on
  another try. The third was accepted. No trial is doubled, but `a` isn't told its trial, which
  counts as running until it expires.

### For the owner to decide
None of these breaks a written rule, but each could hurt a lab. I saw each on builds 1 to 100.
- **With one console, a high guess often names the wrong build.** With a guess of 0.9 and a true
  rate of 0.3, 338 of 500 hunts were right (68%), though all said `found` at 0.95 or more. Four
  consoles got 97%. README.md only gives figures for four. With one console and a guess of 0.3, it
  was 96% if that was right, and 91% if the rate was 0.1.
- **A console can be given useless trials without end.** `b` passes build 50 once and leaves, `a`
  reports it unusable once, and the culprit is 51. Only `b` may now try 50, which alone tells 50
  from 51. Of `a`'s next 3,000 trials, 2,982 were of build 49. The hunt stayed `searching`, and `a`
  never got `nothing_to_run`.
- **Anyone who can reach the service can close a hunt,** and that can't be undone.
- **A console that claims in a loop makes a hunt `busy` for all.** It took all 500 trials, and
  another got 429 until it was excluded.
- These are as README.md warns, and the report gives no sign of trouble:
  - One false crash of build 1 makes a hunt `found` with probability 1, so no other console checks
    it. A culprit before the range gives the same verdict.
  - With the true crashes of build 50 excluded, and no more of them, the hunt found 51 at 0.975.
  - Two consoles that each fail build 10 once keep a sound one from it, so it ended with 10 to 11.
  - A console that claimed once and left keeps a hunt `confirming`, while the other gets
    `nothing_to_run` for a build in doubt.

### What I tried, on the built program
- 500 random hunts of 90 steps against a model written apart from the project's: claims with and
  without `installed`, results, exclusions, lifts, closes, filters and pages. All agreed.
- Names with NUL, spaces, URL characters and 100 emoji, odd numbers and queries, the ends of each
  range, expired trials, and repeated keys across a restart.
- 500 claims at once, 30 racing claims of one installed build, a kill under load, and a second
  server on the same data. Data from before consoles voted was upgraded, and agreed with the model.
- A journal cut in half. After a clean stop, the server refuses to start. After a kill, it starts
  with what's left, and only logs the torn line. That's the store's way of starting.
- 5,000 builds with 500 running trials, at rates from 0.000001 to 0.999999: a claim took 50 ms at
  most. Listing 100 hunts of that size took 90 ms, and filtering 60,000 trials of one build 45 ms.

## 2027-01-07, at 45705de
A second look at the same code, where the first didn't go. One bug that wastes a lab's time, and one
in rounding that does next to no harm. I found no lost result and no panic.

### Bug: a hunt tries a run of unusable builds one by one, though it needs none of them
NOTES.md allows for numbers that were never built, and a branch may also be broken for days. Here
builds 101 to 300 are unusable, and every trial from the culprit, 50, on crashes.

    hunt=$(curl -s 127.0.0.1:8080/hunts --json '{"title": "Gap", "first_build": 1,
      "last_build": 400, "crash_rate": 0.9}' | cut -d'"' -f4)
    while reply=$(curl -sf 127.0.0.1:8080/hunts/$hunt/trials --json '{"console": "a"}'); do
      build=$(echo "$reply" | grep -o '"build":[0-9]*' | cut -d: -f2)
      outcome=pass; ((build >= 50)) && outcome=crash
      ((build > 100 && build <= 300)) && outcome=unusable
      curl -s -o /dev/null -X PUT 127.0.0.1:8080/trials/$(echo "$reply" | cut -d'"' -f4)/result \
        --json "{\"outcome\": \"$outcome\"}"
      echo $build $outcome
    done

- **The right answer:** after a few unusable neighbors, a build well away from them. SPEC.md asks
  for the builds most likely to reveal the culprit, and one crash of build 100 rules out the whole
  run. No written rule sets a number of trials, but each of these costs a console an install.
- **What it did:** it handed out 183, 182, 184, 181, 185 and so on, for 169 unusable builds in a
  row. It then reached 100, and found 50 in nine trials. With no unusable builds, the whole hunt
  takes nine.

More consoles make it worse, since each build then needs a second word. The verdicts were as good as
usual.

| Builds | Unusable | Consoles | Rate | Trials | With none unusable |
|-|-|-|-|-|-|
| 1 to 400 | 101 to 300 | 2, in turn | as above | 347 | 9 |
| 1 to 5,000 | 101 to 4,900 | 2, in turn | as above | 9,417 | 12 |
| 1 to 400, culprit 350 | 101 to 250 | 8 | 0.2 | 425, the mean of 30 hunts | 137 |

### Bug: rounding decides an exact tie, and whether an exact confidence is met
- **Input:** builds 1 to 4 at rate 0.25. Using `installed`, one console reports 1 and 2 unusable,
  and six others pass 3. Builds 1 to 3 and build 4 then each have a probability of just 1/2, so
  NOTES.md puts build 4 first. It was second, with 0.4999999999999998.
- **Input:** builds 1 to 2 at rate 0.5, with confidence 0.75, and two passes of build 1. Build 2
  then has just 3/4, so README.md makes the hunt `confirming`. It was `searching`, with
  0.7499999999999999.

### For the owner to decide
- **A build that hangs its console is handed out without end.** A lone console that never reported
  got build 38 of 1 to 100 ten times in ten. Neither the report nor the list of consoles counts
  expired trials, so the hunt looks as if it hadn't begun.
- **One address may use 100,000 idempotency keys a day,** which is the server library's limit. After
  that, its claims and results that have a key get 429 `too_many` in every hunt, even after a
  restart. README.md advises a key and doesn't mention this. It would take 500 consoles behind one
  address, each claiming every seven minutes.
- **`/healthz` says `ok` while no result can be saved,** as when the journal can't grow or the data
  folder has been moved. The writes themselves get 507 or 503.
- **A result waits behind other hunts' claims.** It took 6 s while 300 consoles claimed at once in a
  hunt of 5,000 builds, where 250 others were staying on the newest builds.

### What I tried, on the built program
- About 4,400 simulated hunts, with and without `installed`, which made no clear difference to how
  often they were right. README.md's counts of trials and installs held. Its accuracy was a little
  high for my lab, whose four consoles report in turn: 97% for a right guess where it says 99%, and
  91% to 95% for one three times too high. Labs of 100 and 500 consoles finished too.
- 100,000 trials from eight consoles, and a kill. All were counted and listed in order, and a reader
  that paged behind the first 20,000 missed none. The restart took 2 s.
- 30 claims at once under one key, which made one trial, and a key sent again after a refusal.
- The data folder removed, moved, replaced and overwritten while in use, reached through a link, and
  copied while in use, and a journal that couldn't grow. Writes were refused when they should be,
  but one result got 200 just after the folder was moved, so stop the server before restoring a
  copy.
- Data from before exclusions, after a kill. It gave the same reports and kept its keys, also after
  every console was excluded and let back. An earlier release either refused newer data or kept its
  counts.
- Repeated fields, broken UTF-8, very long ids and cursors, other sites' writes, the commands in
  README.md, and running trials placed to slow the planner, where a claim took 60 ms at most.
