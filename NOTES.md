# Notes

## Open questions about the spec
There are none.

## Rules that must always hold
A trial that is set aside counts for nothing in these rules, except that its result is kept too.

1. A crash rules out every later build as the origin, and nothing else rules a build out. However
   many passes there are, it keeps some probability.
2. An unusable build adds no evidence, and suspects that it leaves indistinguishable are reported
   together. No build counts as unusable, or joins a suspect, without a result that says so.
3. Every trial is counted once, and nothing is erased. A result is never lost, changed or counted
   again. An exclusion stays on record, and only changes by being lifted once.
4. Apart from `results_set_aside`, a hunt's report and its list of builds are just what the trials
   that aren't set aside would give alone, whatever the order of results, exclusions and lifts.
5. No trial is handed out in a closed hunt, or to an excluded console. No console is sent to a build
   that is out of range or ruled out, to one that it rejects, or to an unusable one that isn't in
   doubt.
6. A hunt never says that it has found the culprit unless it has seen that suspect crash.
7. Once two consoles have claimed trials, a hunt is never `found` or `stuck` while its first suspect
   needs a second word.
8. A hunt keeps its settings, and once it's closed, it stays closed.
9. A claim's `installed`, and avoiding a run of unusable builds, only ever change which build is
   handed out. Neither turns a refusal into a trial or another refusal, or a trial into a refusal.

## Other rules that a user would notice
These are the ones that neither SPEC.md nor README.md gives. The owner has decided the first four.

- A hunt can be `stuck` while unlikely suspects could still be run. A higher confidence makes it try
  longer.
- A `confidence` of 0.5 or less can be met by several suspects. Only the first decides the status,
  so the hunt goes on confirming it even if another of them has crashed.
- A trial of the newest build that isn't ruled out doesn't help a search, since that build is bad
  whichever is the culprit. So a console that may be handed no other build gets `nothing_to_run`,
  even if it has that one installed.
- A claim that is sent again with its `idempotency-key` gets its first reply even if the console has
  been excluded since.
- Every whole number in the range is a build. If one was never built, consoles report it unusable.
- `crash_rate` and `confidence` are from 0.000001 to 0.999999. A rate of 1 is refused, since a pass
  would then rule builds out.
- Every claim is a new trial, even from a console that has one running.
- After `trial_seconds`, a trial no longer counts as running, and its build may be handed out again.
  Its result still counts whenever it comes, even if the hunt is found or closed.
- The status follows the evidence, so a late result can take a hunt from `found` back to
  `searching`. Closing sets `closed_at` without changing the status.
- A hunt whose crash never shows up goes on until it's closed, unless it gets stuck.
- A console counts as having claimed a trial even if it never reports, but not if it was refused.
  If all of its trials are set aside, it's still listed and can still be excluded.
- In a new exclusion, a `trial` or a `console` that is null counts as absent.
- Consoles are listed in the order of their names' code points, so `B` comes before `a`.
- An empty `console` or `outcome` filters no trials out, and an unknown console has no trials.
- No trial that measures the rate goes to a stretch that is taken to be broken.
- A suspect's builds in doubt are handed out before its last build, and first those with the fewest
  running trials.
- `in_doubt` and `builds_in_doubt` include a build that has crashed, though it needs no second word.
- A console that can't help a `found` or `stuck` hunt is told that, even if the hunt is busy.
- The probabilities in the list of builds aren't raised to allow for rounding, as a suspect's is.
- A probability that is too small for a float is shown as 1e-300, since 0 means ruled out.
