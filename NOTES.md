# Notes

## Rules that must always hold
1. A version is trusted only after one unbroken healthy probation, however many messages arrive.
2. Every trial is counted on disk before it's launched, and no version gets more trials than it was
   allowed, however often the power fails.
3. Once a version has been trusted, there's always a trusted one left to start, with its settings
   unaltered.
4. When a trial fails, the current version is brought back, even if the disk is full.
5. A version is rejected only if it failed and the current version then passed a probation in its
   place. If both fail, the judgment is postponed.
6. The history is never rewritten: no version or trial disappears, and a verdict is final, except
   that a trusted version can be demoted or withdrawn. A saved demotion is final, and that version
   is never launched again.
7. No one bad file keeps the current version or a reserve from starting, alters its settings, undoes
   a saved demotion, or gives back a trial or a version's number.
8. A trusted version is demoted only if it failed between two unbroken healthy probations of the
   same older trusted version.
9. The wrapper only ever sends to its own health socket.
10. A saved withdrawal is final, in spite of power cuts or one bad file, and a wrapper that has read
    it never launches that version.
11. Once the wrapper's memory is recorded, no file that's too large for it is accepted, in spite of
    one bad file.
12. The wrapper never signals a process that no launch from its folder started.

## Other rules
- A version is one file. A repeat has the same bytes as the newest version, under any name.
  `--again` adds it under the new name.
- `submit` refuses a file of over a 64th of the memory, since the wrapper holds it many times over.
  That's the smaller of its own and the last wrapper's. Each is the machine's memory, or the limit
  that a cgroup or `STET_MEMORY` puts on that process.
- A wrapper records its memory before its first launch, in memory.json and memory.spare.json, which
  are repaired like the history's records. If the disk refuses, trials wait, and any earlier figure
  stands meanwhile. With both removed, `submit` goes by its own memory, and with neither sound it
  refuses, until a wrapper records it again. Earlier releases ignore those files.
- Only the newest version is ever tried. It cuts short the trial of an older one, but waits for the
  probation by which the trusted version judges a failed one.
- Only the settings of the newest version and of up to three trusted ones are kept: the current one,
  and two reserves. A version that was dropped doesn't become a reserve again after a demotion or a
  withdrawal. To go back to it, submit the old file, which goes on probation like any other.
- If the current version fails, it's restarted after 1 s, and the pause doubles up to a minute until
  it completes a probation, or is demoted or withdrawn. Those failures go in the log, not the
  history.
- Three launches in a row of the current version that fail before completing a probation begin a
  comparison, if there's a reserve. A failure while it judges a trial counts, but one after a
  completed probation doesn't. A postponed version's retry doesn't start the count afresh.
- A comparison that blames the surroundings, or meets the wrapper's own trouble, is followed by the
  pause that it skipped. So in an outage the pauses still run 1 s, 2 s, 4 s and so on.
- A stop, a power cut, a new version's first trial or the wrapper's own trouble calls a comparison
  off, and starts the count of three afresh. So does a promotion that's saved late. A first trial
  that the disk won't count calls nothing off, and every later trial waits for the comparison's end.
- A reserve that the wrapper can't give a working copy, on the disk or in /dev/shm, calls the
  comparison off, and isn't passed over for an older one.
- A demotion takes effect at once, and has that time in the history, however late it's saved. Until
  then `history` doesn't show it. It's lost at a power cut, or at a stop if the disk still refuses.
- After a demotion, the new current version is started before any postponed version is retried.
- A withdrawn version gets no more trials or verdicts, not even one that was waiting to be saved,
  and is neither current nor a reserve. If it's the newest, its bytes are still a repeat, and no
  older version is tried in its place.
- The last trusted version that's kept can't be withdrawn. An older version's trial stops if a newer
  one is submitted and withdrawn.
- The wrapper begins to stop a withdrawn version within 3 s, even while trials are on hold, and
  starts the current one with no pause. That isn't a failure. If the current version is withdrawn
  during its restart pause, the next one starts at once. It has to read the history first, so
  hundreds of MB of settings, or a slow disk, can make that later.
- Withdrawing the current version or a reserve calls a comparison off, and starts the count of three
  afresh. If the service is on the version that's then current, it keeps running.
- A trial whose judge is withdrawn is left unjudged. If the current version is withdrawn before it
  has begun to judge, the next one judges, and the history names that one. Newer versions don't wait
  for the judgment of a withdrawn one.
- A verdict or a demotion that was reached before its judge or reserve was withdrawn is still saved.
  But if the withdrawal leaves no other trusted version, the demotion is dropped.
- `withdraw` takes a number from 1 up, so 0 is malformed. It repairs a bad record, unless it's
  refused. A repeat needs no room on the disk, but fails if the records can't be synced.
- A version whose trials run out with no verdict stays unproven, and isn't tried again unless
  someone submits it with `--again`. If nothing was ever trusted, nothing then runs.
- A postponed version is retried once the trusted one is healthy again. It may be the cure for what
  ails that one, so it's also retried after `--retry-after`, which never spends its last trial.
- A failed trial is left unjudged if the wrapper couldn't run the service, or is stopped before the
  trusted version has had its say. It's then retried like a postponed one.
- With nothing trusted, a failed version is retried after `--retry-after`, or at the next start.
- If the wrapper is itself held up past a heartbeat's deadline, an unfinished probation starts over,
  and the service gets one more watchdog period. After a delay of under half a period, it only gets
  that if a heartbeat is waiting.
- If the wrapper is held up across a probation's end, and the service fails meanwhile, the failure
  counts.
- A heartbeat is timed to within a 20th of the watchdog period, and more closely as its deadline
  nears, however busy the socket is. If that leaves a doubt whether it was on time, the probation
  starts over, but the service doesn't fail.
- The log says when a probation starts over, at most once a minute for each launch.
- A probation has no time limit. A service that only makes its deadlines by a few milliseconds keeps
  running, unproven. If it's the current version, judging a failed one, newer versions wait until
  the next start. In a comparison, only retries wait.
- Health messages count only from the wrapper's user or root, so run the wrapper as the service's
  user. FOLDER is private to that user. A status is cut to 200 bytes.
- When the service ends, or the wrapper is killed, everything that the service started is killed.
  Leftovers get SIGKILL, with no grace. A new wrapper waits up to 10 s in all for those that it
  finds, and for FOLDER/service.lock, which the service has open as descriptor 3. That file holds
  nothing, so if it's removed it's only made again at the next `run`, which then doesn't wait for
  it.
- A folder that's moved within its disk is the same folder, and a copy or a restored backup is
  another, whose wrapper leaves the first one's processes alone.
- The service mustn't write to its settings file. The working copies of the current version, the
  reserves and the newest version are repaired like a record, and before each launch, which undoes
  such a write. If the disk won't allow it, trials wait, and a trusted version gets a copy in
  /dev/shm, which stays until a reboot if the wrapper is killed. Any other version's copy is never
  read again, so it isn't repaired.
- While the history can't be read, saved or repaired, no trial starts, the service keeps running,
  and the wrapper tries again every 30 s. An outcome that's still unsaved at a power cut is lost,
  and so is a pass once a newer version is submitted. A save that fails as its files are moved into
  place may still use up a trial, or withdraw a version. Withdrawing it again makes sure.
- The history has two records, history.json and history.spare.json. If one is damaged, unreadable,
  missing or older, the other is believed. `run`, `submit` and a running wrapper repair it, and say
  so on standard error. `history` writes nothing.
- A link, or the wrong kind of file or folder, in place of one of the wrapper's own is one bad file.
  It's never followed, and its repair removes it, with all that it holds. FOLDER itself may be a
  link. A hard link counts if it joins the two records, or is to a working copy or service.lock.
- If history.lock is removed or replaced while a command holds it, the next doesn't wait for that
  one.
- A save needs room for two new records beside the old ones, and changes nothing without it.
- A running wrapper notices a record that was written or removed within a second. It also reads the
  records and working copies again every 2 s, plus 10 s for each MB that they hold.
- If neither record is sound, or they contradict each other, every command refuses to start, and
  changes nothing. A running wrapper also refuses two that contradict what it has read.
- A whole FOLDER that's restored from a backup is believed, from the wrapper's next start.
- If all of FOLDER is removed, a running wrapper doesn't remake it, unless it has to launch the
  service again. Its lock goes with the folder, so a second `run` isn't refused.
- If both records are removed, a running wrapper saves them again. With none running, every command
  refuses the folder for as long as it has working copies.
- A record has a checksum, so an edit by hand counts as damage. So does a size of over a quarter of
  the memory. One that the first release saved has no checksum, and is only believed if there's no
  sound one that has.
- A folder from an earlier release gets its spare, and any checksum, at the next `run` or `submit`,
  which logs that as a repair. The first release can't read it afterward.
- A folder from before there were reserves opens with none.
- A release from before there were reserves, demotions or withdrawals refuses a history that has
  them.
- If nobody reads the wrapper's log, lines are dropped. The service shares that log, so its own
  writes may block, which counts as trouble in the surroundings.
- Only one `run` can use a folder at a time. It refuses a missing program before it counts a trial.
