# Notes

## Open questions about the spec
- **Should a console be freed if a suspect would only just meet the confidence?** It's kept, as the
  rule on dead ends says. But if the suspect would have exactly the confidence with every earlier
  build ruled out, passes only bring it nearer, so the console gets trials almost without end.

## Rules that must always hold
Rules 1 to 9 speak of trials that aren't set aside, except that no result is ever lost or changed.

1. A crash rules out every later build as the origin.
2. Nothing else rules a build out: however many passes there are, it keeps some probability.
3. An unusable build adds no evidence, and suspects that it leaves indistinguishable are reported
   together.
4. Every trial is counted once. A result is never lost, changed or counted again.
5. The order in which results arrive makes no difference to the report.
6. No console is sent to a build that is out of range or ruled out, to one that it rejects, to an
   unusable one that isn't in doubt, or for a hunt that is closed.
7. A hunt never says that it has found the culprit unless it has seen that suspect crash.
8. A hunt keeps its settings, and once it's closed, it stays closed.
9. Once two consoles have claimed trials, a hunt is never `found` or `stuck` while its first suspect
   needs a second word.
10. Apart from `results_set_aside`, a hunt's report and its list of builds are just what the trials
    that aren't set aside would give alone, whatever the order of results, exclusions and lifts.
11. Nothing is erased. Every result and exclusion stays on record, and an exclusion only changes by
    being lifted once.
12. An excluded console is never handed a trial.
13. A claim's `installed` only ever changes which build is handed out. It never turns a refusal into
    a trial or another refusal, or a trial into a refusal.
14. Avoiding a run of unusable builds only changes which build is handed out, and changes nothing in
    a hunt with no unusable results. No build counts as unusable, or joins a suspect, without a
    result that says so.

## Other rules that a user would notice
The owner has decided these:
- A hunt can be `stuck` while unlikely suspects could still be run. A higher confidence makes it try
  longer.
- The guessed rate weighs as one crash in 1/`crash_rate` trials, however slowly a poor guess then
  wears off.
- A `confidence` of 0.5 or less can be met by several suspects. Only the first decides the status,
  so the hunt goes on confirming it even if another of them has crashed.
- Nobody signs in.
- A result can't be changed, but an engineer can set it aside, and can lift that exclusion later.
- A trial of the newest suspect doesn't help a search, since that build is bad whichever is the
  culprit. So a console that rejects all the other suspects that can be run gets `nothing_to_run`.
- The culprit is taken to be inside the range. If it was earlier, the hunt names its first build.
- A claim that is sent again with its `idempotency-key`, from the same address, gets its first
  reply, even if the console has been excluded since. From another address it gets 409 `unsure`.
  Neither hands out anything new.
- Each address has its own keys, so a different request from another is accepted under a used key.
  After 100,000 keys in a day, an address gets 429 `too_many` for a new one.
- While a hunt is `searching`, a console is handed the build that it has `installed`, until it has
  had three trials of it or the build has crashed on any console. All of its trials of that build in
  the hunt count, however they were handed out, except those that are set aside.
- Rule 6 wins over `installed`. If that build is out of range, ruled out, rejected by that console,
  or unusable and not in doubt, the claim is answered as if it had no `installed`.
- While a hunt is `searching`, a console at a dead end (README.md) gets `nothing_to_run`, whatever
  it has `installed`. That doesn't change the status.

And the rest:
- Every whole number in the range is a build. If one was never built, consoles report it unusable.
- `crash_rate` and `confidence` are from 0.000001 to 0.999999. A rate of 1 is refused, since a pass
  would then rule builds out.
- Every claim is a new trial, even from a console that has one running.
- A console may stay on the newest suspect, but only if it could also help with another build.
- After `trial_seconds` (at most 30 days), a trial no longer counts as running, and its build may be
  handed out again. Its result still counts whenever it comes, even if the hunt is found or closed.
- The status follows the evidence, so a late result can take a hunt from `found` back to
  `searching`. Closing is final, and sets `closed_at` without changing the status.
- A hunt whose crash never shows up goes on until it's closed, unless it gets stuck.
- A console counts as having claimed a trial even if it never reports, but not if it was refused.
  If all of its trials are set aside, it's still listed and can still be excluded.
- In a new exclusion, a `trial` or a `console` that is null counts as absent.
- Consoles are listed in the order of their names' code points, so `B` comes before `a`.
- An empty `console` or `outcome` filters no trials out, and an unknown console has no trials.
- A build in doubt that a console doesn't reject is no part of a run that it avoids, so one
  console's bad disk doesn't steer the others.
- No trial that measures the rate goes to a stretch that is taken to be broken.
- A suspect's builds in doubt are handed out before its last build, and first those with the fewest
  running trials.
- `in_doubt` and `builds_in_doubt` include a build that has crashed, though it needs no second word.
- A console that can't help a `found` or `stuck` hunt is told that, even if the hunt is busy.
- Only a suspect's probability is raised to allow for rounding, and not those in the list of builds.
- A probability that is too small for a float is shown as 1e-300, since 0 means ruled out.
- Hunts, trials and exclusions are kept for good.
