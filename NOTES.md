# Notes

## Open questions about the spec
- **Should one console be able to make builds unusable?** It can today. A build counts as unusable
  while more of its trials said so than ran it, whichever consoles they were on, and it's then not
  handed out again. Its passes and crashes still count. So a console with a bad download is sent
  back to that build until it outvotes the others, and one that can't run anything blocks each
  untried build that it's given. The hunt then ends as `stuck`, or as `found` with a needlessly
  wide run of builds. The alternatives are to need a second console's word, which makes a console's
  name more than a label, or to let an engineer clear a build's unusable reports.
- **Should a hunt be `stuck` while some suspects can still be run?** It is today, once an unusable
  run at the end of the range meets the confidence and nothing has crashed. A run that is most of
  the range needs few passes for that, or none, so the culprit may be a usable build that was hardly
  tried. The alternative is to keep trying the usable suspects until the hunt is closed.
- **How rough can the crash rate be?** A guess weighs as one crash in 1/`crash_rate` trials, so one
  that is far too low takes very many trials to wear off (README.md has figures). The alternative is
  a looser prior, which would have to be tuned again for guesses that are about right.
- **Who may call the service?** The spec names no sign-in, so there is none, and anyone who can
  reach the service can open a hunt or report a result. It is meant for a lab's own network.
- **Can a result be taken back?** The spec lets one crash rule out every later build, so a crash
  that had some other cause misleads its hunt for good. If it was before the real culprit, the hunt
  can search for thousands of trials, or name the wrong build. For now, open a new hunt.
- **What if the crash began outside the range?** The probabilities assume that it began inside. If
  it began earlier, the hunt is `found` at the first build of its range, with a probability of 1
  and no warning. Read that as "this build or an earlier one".

## Rules that must always hold
1. A crash rules out every later build as the origin.
2. Nothing else rules a build out: however many passes there are, it keeps some probability.
3. An unusable build adds no evidence, and suspects that it leaves indistinguishable are reported
   together.
4. Every trial is counted once. A result is never lost, changed or counted again.
5. The order in which results arrive makes no difference to the report.
6. No console is sent to a build that is out of range or ruled out, to one that it rejects, to an
   unusable one that isn't in doubt, or for a hunt that is closed.
7. A hunt never says that it has found the culprit unless it has seen that suspect crash.
8. A hunt keeps its settings, and once it's closed, it stays closed.
9. Once two consoles have claimed trials, a hunt is never `found` or `stuck` while its first suspect
   needs a second word.

## Other rules that a user would notice
- Every whole number in the range is a build. If one was never built, consoles report it unusable.
- `crash_rate` and `confidence` are from 0.000001 to 0.999999. A rate of 1 is refused, since a pass
  would then rule builds out.
- Every claim is a new trial, even from a console that has one running.
- After `trial_seconds` (at most 30 days), a trial no longer counts as running, and its build may be
  handed out again. Its result still counts whenever it comes, even if the hunt is found or closed.
- The status follows the evidence, so a late result can take a hunt from `found` back to
  `searching`. Closing is final, and sets `closed_at` without changing the status.
- A hunt whose crash never shows up goes on until it's closed, unless it gets stuck.
- A `confidence` of 0.5 or less can be met by several suspects. Only the first decides the status,
  so the hunt goes on confirming it even if another of them has crashed.
- Of two suspects that are equally likely, the later is listed first.
- A probability that is too small for a float is shown as 1e-300, since 0 means ruled out.
- Hunts and trials are kept for good.
