# Notes

## Open questions about the spec
- **Who may call the service?** The spec names no sign-in, so there is none, and anyone who can
  reach the service can open a hunt or report a result. It is meant for a lab's own network.
- **Can a result be taken back?** The spec lets one crash rule out every later build, so a crash
  that had some other cause misleads its hunt for good. For now, the engineer opens a new hunt.
- **What if consoles disagree on whether a build is usable?** A build counts as unusable while more
  of its trials said so than ran it. One console's bad download then can't block a build that
  others have run, and the order of the reports doesn't matter. Its passes and crashes still count.
- **What if the crash began outside the range?** The probabilities assume that it began inside. If
  a hunt names the first build of its range, read that as "this build or an earlier one".

## Rules that must always hold
1. A crash rules out every later build as the origin.
2. Nothing else rules a build out: however many passes there are, it keeps some probability.
3. An unusable build adds no evidence, and suspects that it leaves indistinguishable are reported
   together.
4. Every trial is counted once. A result is never lost, changed or counted again.
5. The order in which results arrive makes no difference to the report.
6. No console is sent to a build that is unusable or ruled out.
7. A hunt never says that it has found the culprit unless it has seen that suspect crash.
