# Reviews

## 2027-01-07, of 96018e7

I ran the built program on real services. I tried odd file and folder names, arguments, numbers and
durations; links, pipes and folders in place of each thing in FOLDER; empty and oversized health
messages; closed streams; a binary removed while it ran; a disk that refuses writes; and three
versions of 250 MB. Fourteen hubs each had 150 s of random submissions, withdrawals, failures, kills
and damaged records. In those, no withdrawn version came back, and every hub ended up on its current
version. I tried no real power cut or full disk, and ran nothing as a second user.

### Bugs

**1. A record that's a link to another file in FOLDER is never repaired, and blocks every save.**

- Input: versions 1 and 2 are trusted. Run `ln -sf history.json hub/history.spare.json`, as a tool
  that links identical files would. Then start the wrapper, `withdraw 2`, and submit a new version.
- Right answer: the record is repaired, and both commands succeed. README.md says that if any one
  file is altered or replaced by an older copy, "every command answers as if it hadn't been", and
  that `run` and `submit` repair it. A link to a file outside FOLDER is handled that way.
- What it did: both commands exit with 1 and "access is denied", and version 2 keeps running. The
  wrapper logs nothing, though only one copy of the history is left. It's the same with the link the
  other way round. If history.json links to an older copy in FOLDER, both commands fail too, and the
  wrapper logs "trials are on hold".
- Likewise, an ordinary file in place of the folder history.lock makes both commands exit with 1.
  One in place of working-copies, or of the current version's folder there, isn't repaired, and
  holds up trials.

**2. With a watchdog period of under about half a second, a probation that has been completed is
thrown away, often several times over.**

- Input: `run --watchdog 300ms --probation 30s`, with a service that sends `WATCHDOG=1` every 270 ms.
- Right answer: it's trusted after about 31 s. No heartbeat is late, and NOTES.md says that each is
  timed to within a 20th of the period, and more closely near its deadline, which leaves no doubt.
- What it did: it logged "starting its probation over" at 31 s, and again at 93 s (that's logged
  only once a minute), and wasn't trusted when I stopped it at 150 s. With a probation of 20 s, it
  started over at 21 s and was trusted at 126 s. Periods of 100, 200 and 400 ms start over too, with
  heartbeats at 90% of the period. The first restart always came just after the probation's end.
  Heartbeats at half of 200 ms, or 90% of 2 s, passed the first time.

### For the owner to decide

README.md or NOTES.md allows each of these. I tried them, and they could hurt.

- **`withdraw` can report success while that version keeps running.** Restore an older backup of
  FOLDER under a running wrapper, and withdraw the running version. It prints "version 2 is
  withdrawn", but 35 s later version 2 was still running, and the log only said that the history is
  damaged. A wrapper from before withdrawals that's still running after an upgrade also carries on,
  and even launches that version again.
- **A large submission can keep the service from starting at the next boot.** Give the wrapper
  64 MB (by `STET_MEMORY`), and submit 14 MB from a shell with no limit. It's accepted. The next
  `run` exits with 1, "it's too large", though version 1 is trusted. Withdrawing the large version
  doesn't help.
- **Restoring a backup of FOLDER undoes later withdrawals,** with no warning. The next boot launched
  the withdrawn version.
- **Withdrawn settings can come straight back.** If version 3 is an `--again` copy of version 2,
  `withdraw 3` starts version 2 on the same bytes, and doesn't mention it.
- **Withdrawing a version that never ran can turn the lights off.** With version 1 healthy in its
  first trial, submit version 2 and withdraw it at once. Version 1 is stopped, and nothing runs.
- **A correction can wait without limit behind a judge.** With `--watchdog 2s --probation 20s`, and
  a current version that beats every 1.9995 s, a version submitted during the judgment of a failed
  one hadn't been tried a minute later.
