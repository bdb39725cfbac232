# Notes

## Open questions about the spec
- **What should happen when a version's trials run out with no verdict?** Power cuts and bad
  surroundings say nothing about the settings, so the version stays unproven rather than rejected.
  It isn't tried again unless someone submits it with `--again`.
- **What should run when nothing has ever been trusted?** The spec allows neither trust without a
  probation nor endless trials. So once the first version's trials are used up, nothing runs until
  another is submitted. Prove the first version before the hub is left alone.
- **How long is a judgment postponed?** Until the trusted version is healthy again. But the candidate
  may be the cure for what ails the trusted version, so it's also retried on a timer, which never
  spends its last trial.

## Rules that must always hold
1. A version is trusted only after one unbroken healthy probation.
2. Every trial is counted on disk before it's launched, and no version gets more trials than it was
   allowed, however often the power fails.
3. The last trusted version is never discarded or altered.
4. When a trial fails, the newest trusted version is brought back, even if the disk is full.
5. A version is rejected only if it failed and the trusted version then passed a probation in its
   place. If both fail, the judgment is postponed.
6. The history is never rewritten: no version or trial disappears, and a verdict is final.
