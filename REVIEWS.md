# Reviews

## 2027-01-07, of 96018e7

I ran the built program on real services. I tried odd file and folder names, arguments, numbers and
durations; links, pipes and folders in place of each thing in FOLDER; empty and oversized health
messages; closed streams; a binary removed while it ran; a disk that refuses writes; and three
versions of 250 MB. Fourteen hubs each had 150 s of random submissions, withdrawals, failures, kills
and damaged records. In those, no withdrawn version came back, and every hub ended up on its current
version. I tried no real power cut or full disk, and ran nothing as a second user.

### Bugs

**1. A record that's a link to another file in FOLDER is never repaired, and blocks every save.**

- Input: versions 1 and 2 are trusted. Run `ln -sf history.json hub/history.spare.json`, as a tool
  that links identical files would. Then start the wrapper, `withdraw 2`, and submit a new version.
- Right answer: the record is repaired, and both commands succeed. README.md says that if any one
  file is altered or replaced by an older copy, "every command answers as if it hadn't been", and
  that `run` and `submit` repair it. A link to a file outside FOLDER is handled that way.
- What it did: both commands exit with 1 and "access is denied", and version 2 keeps running. The
  wrapper logs nothing, though only one copy of the history is left. It's the same with the link the
  other way round. If history.json links to an older copy in FOLDER, both commands fail too, and the
  wrapper logs "trials are on hold".
- Likewise, an ordinary file in place of the folder history.lock makes both commands exit with 1.
  One in place of working-copies, or of the current version's folder there, isn't repaired, and
  holds up trials.

**2. With a watchdog period of under about half a second, a probation that has been completed is
thrown away, often several times over.**

- Input: `run --watchdog 300ms --probation 30s`, with a service that sends `WATCHDOG=1` every 270 ms.
- Right answer: it's trusted after about 31 s. No heartbeat is late, and NOTES.md says that each is
  timed to within a 20th of the period, and more closely near its deadline, which leaves no doubt.
- What it did: it logged "starting its probation over" at 31 s, and again at 93 s (that's logged
  only once a minute), and wasn't trusted when I stopped it at 150 s. With a probation of 20 s, it
  started over at 21 s and was trusted at 126 s. Periods of 100, 200 and 400 ms start over too, with
  heartbeats at 90% of the period. The first restart always came just after the probation's end.
  Heartbeats at half of 200 ms, or 90% of 2 s, passed the first time.

### For the owner to decide

README.md or NOTES.md allows each of these. I tried them, and they could hurt.

- **`withdraw` can report success while that version keeps running.** Restore an older backup of
  FOLDER under a running wrapper, and withdraw the running version. It prints "version 2 is
  withdrawn", but 35 s later version 2 was still running, and the log only said that the history is
  damaged. A wrapper from before withdrawals that's still running after an upgrade also carries on,
  and even launches that version again.
- **A large submission can keep the service from starting at the next boot.** Give the wrapper
  64 MB (by `STET_MEMORY`), and submit 14 MB from a shell with no limit. It's accepted. The next
  `run` exits with 1, "it's too large", though version 1 is trusted. Withdrawing the large version
  doesn't help.
- **Restoring a backup of FOLDER undoes later withdrawals,** with no warning. The next boot launched
  the withdrawn version.
- **Withdrawn settings can come straight back.** If version 3 is an `--again` copy of version 2,
  `withdraw 3` starts version 2 on the same bytes, and doesn't mention it.
- **Withdrawing a version that never ran can turn the lights off.** With version 1 healthy in its
  first trial, submit version 2 and withdraw it at once. Version 1 is stopped, and nothing runs.
- **A correction can wait without limit behind a judge.** With `--watchdog 2s --probation 20s`, and
  a current version that beats every 1.9995 s, a version submitted during the judgment of a failed
  one hadn't been tried a minute later.

## 2027-01-07, a second look, of 5ce6c40

The code is as it was in the review above, so I looked elsewhere, again with the built program on
real services. I tried what the service inherits; services that signal their own group, leave
orphans or call `submit`; kills during the grace period; failures at the edge of a probation; a
program, a working folder or a link to FOLDER that's replaced meanwhile; hard links; upgrades from
three earlier releases; an updater that keeps resubmitting; and leaks, over 7,000 launches and a
minute's flood of heartbeats. With `strace`, I ran the wrapper on slow and failing syncs, writes and
renames, and gave `withdraw` and `submit` a kill, EIO or ENOSPC at each file call in turn. In those
999 runs, the history could always be read, each reported success was in both records, and a second
try always worked. I tried no real power cut or full disk, and ran nothing as a second user.

### Bugs

**1. If the wrapper is killed by its program's path, the service survives, and no later wrapper
stops it.**

- Input: PROGRAM is a shell script that runs the controller without `exec`, and the controller holds
  a device. Versions 1 and 2 are trusted. Run `kill -9 $(pidof PATH)`, where PATH is the full path
  of `probation`, which lists two processes. Start the wrapper again, and then `withdraw 2`.
- Right answer: the controller dies, and in the end version 1 runs. NOTES.md says that when "the
  wrapper is killed, everything that the service started is killed". Killing just the process that
  was started as `run` does that.
- What it did: the controller kept running on version 2, unwatched. The new wrapper waited 10 s,
  logged "an earlier launch may still be running", and then every launch failed for want of the
  device. `withdraw 2` printed "version 2 is withdrawn", and version 2 was still running 20 s later,
  when I killed it by hand.

**2. A failure in the second after a completed probation can count against the version, and get it
demoted or rejected.**

- Input: versions 1 and 2 are trusted. Restart with `--watchdog 2s --probation 6s`. Now version 2
  sends `READY=1`, then `WATCHDOG=1` every 0.1 s, and exits with code 3 after 6.7 s.
- Right answer: version 2 is only restarted. Its heartbeats span the whole probation, and the ticket
  and NOTES.md say that a failure after a completed probation doesn't count.
- What it did: the launches were 2, 2, 2, 1, 2, 1, and version 2 was demoted, which is final. A new
  version that does the same in its trial is rejected, though README.md calls one that stays healthy
  for the probation trusted. With an exit after 7.5 s, the first stays, and the second is trusted.

**3. The service's reason for failing is often left out of the history, if it then exits.**

- Input: a service in C sends `READY=1`. After 0.3 s it sends `STATUS=bad lamp id`, then
  `STOPPING=1`, and returns 1. Run it on one core, as on a small hub, by `taskset -c 0`.
- Right answer: "said it was unhealthy (bad lamp id)". README.md says that after `STOPPING=1`, "its
  latest `STATUS=` goes in the history", and a service that sends that is about to exit.
- What it did: 30 of 40 trials read only "exited with code 1", and the others had the reason. With
  four cores it's rarer: none of 40, and 1 of 20 when both lines were the first and only message.

**4. A `--grace` of over a minute is cut to a minute, if a script starts the controller.**

- Input: `run --grace 100s sh -c 'controller $0; echo done' {settings}`, with a controller that
  takes 70 s to save its state after SIGTERM. Submit a new version, or stop the wrapper.
- Right answer: it finishes, as it does when it's PROGRAM itself. README.md says that the service
  has `--grace` between SIGTERM and SIGKILL.
- What it did: it was killed 60 s after SIGTERM, before it had saved.

### For the owner to decide

README.md or NOTES.md allows each of these, or says nothing. I tried them, and they could hurt.

- **A withdrawal that's interrupted can show as made, and then be undone.** Kill `withdraw 2`
  between its two renames, or fail the second, which exits with 1 though the ticket says that a
  failure changes nothing. `history` says "withdrawn". If history.json is damaged before the next
  repair, version 2 is "the one to fall back on" again.
- **One wrong file can keep the lights off.** With another hub's history.json copied over this one's,
  `run` exits with 1, "it contradicts its spare", though the spare is sound.
- **Two wrappers can run at once.** Replace FOLDER with a copy of itself under a running wrapper,
  and start another. Both ran the service, and a new version was given two trials at the same time.
- **A script that can't be started uses up every trial.** With a missing interpreter, or no `#!`
  line, `run` isn't refused as it is for a missing program. The first version ended "with 0 trials
  left", without ever having run.
- **PROGRAM can't be inside FOLDER.** `probation . run ./lights.sh` exits with 1, "access is
  denied", and with advice about `may run` that a user can't follow. Nothing documents that.
  `submit` likewise refuses a FILE in FOLDER that's a link to somewhere else.
- **A script that works under systemd can fail every trial.** Without `--no-block`,
  `systemd-notify --ready` exits with 1, which ends a script that has `set -e`.
