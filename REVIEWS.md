# Reviews

## 2027-01-07, at cfee8ce
One small bug, in retries. I found no lost result, panic or slow request, and no report that differs
from the rules.

### Bug: a claim that is retried from another address doesn't get its first reply
A console may well have a new address by the time it retries, as after waking or reconnecting.

    claim() { curl -s --interface $1 127.0.0.1:8080/hunts/$hunt/trials \
      -H 'idempotency-key: 3f0c1d0e-8a4b-4c57-9d1e-52b1a7c6e900' --json "{\"console\": \"$2\"}"; }
    claim 127.0.0.1 a   # 201, with a trial
    claim 127.0.0.2 a   # 409 unsure
    claim 127.0.0.2 b   # 201, with another trial

- **The right answer:** the second gets the first's reply, since NOTES.md says that a claim that is
  sent again with its key does. The third gets 409 `key_reused`, since README.md says that all
  consoles share one set of keys.
- **What it did:** the second got 409 `unsure`, which neither file mentions, and got it again on
  another try. The third was accepted. No trial is doubled, but `a` isn't told its trial, which
  counts as running until it expires.

### For the owner to decide
None of these breaks a written rule, but each could hurt a lab. I saw each on builds 1 to 100.
- **With one console, a high guess often names the wrong build.** With a guess of 0.9 and a true
  rate of 0.3, 338 of 500 hunts were right (68%), though all said `found` at 0.95 or more. Four
  consoles got 97%. README.md only gives figures for four. With one console and a guess of 0.3, it
  was 96% if that was right, and 91% if the rate was 0.1.
- **A console can be given useless trials without end.** `b` passes build 50 once and leaves, `a`
  reports it unusable once, and the culprit is 51. Only `b` may now try 50, which alone tells 50
  from 51. Of `a`'s next 3,000 trials, 2,982 were of build 49. The hunt stayed `searching`, and `a`
  never got `nothing_to_run`.
- **Anyone who can reach the service can close a hunt,** and that can't be undone.
- **A console that claims in a loop makes a hunt `busy` for all.** It took all 500 trials, and
  another got 429 until it was excluded.
- These are as README.md warns, and the report gives no sign of trouble:
  - One false crash of build 1 makes a hunt `found` with probability 1, so no other console checks
    it. A culprit before the range gives the same verdict.
  - With the true crashes of build 50 excluded, and no more of them, the hunt found 51 at 0.975.
  - Two consoles that each fail build 10 once keep a sound one from it, so it ended with 10 to 11.
  - A console that claimed once and left keeps a hunt `confirming`, while the other gets
    `nothing_to_run` for a build in doubt.

### What I tried, on the built program
- 500 random hunts of 90 steps against a model written apart from the project's: claims with and
  without `installed`, results, exclusions, lifts, closes, filters and pages. All agreed.
- Names with NUL, spaces, URL characters and 100 emoji, odd numbers and queries, the ends of each
  range, expired trials, and repeated keys across a restart.
- 500 claims at once, 30 racing claims of one installed build, a kill under load, and a second
  server on the same data. Data from before consoles voted was upgraded, and agreed with the model.
- A journal cut in half. After a clean stop, the server refuses to start. After a kill, it starts
  with what's left, and only logs the torn line. That's the store's way of starting.
- 5,000 builds with 500 running trials, at rates from 0.000001 to 0.999999: a claim took 50 ms at
  most. Listing 100 hunts of that size took 90 ms, and filtering 60,000 trials of one build 45 ms.
