# Notes

## Rules that must always hold
1. A version is trusted only after one unbroken healthy probation, however many messages arrive.
2. Every trial is counted on disk before it's launched, and no version gets more trials than it was
   allowed, however often the power fails.
3. Once a version has been trusted, there's always a trusted one left to start, with its settings
   unaltered.
4. When a trial fails, the current version is brought back, even if the disk is full.
5. A version is rejected only if it failed and the current version then passed a probation in its
   place. If both fail, the judgment is postponed.
6. The history is never rewritten: no version or trial disappears, and a verdict is final, except
   that a trusted version can be demoted or withdrawn. A saved demotion is final, and that version
   is never launched again.
7. No one bad file keeps the current version or a reserve from starting, alters its settings, undoes
   a saved demotion, or gives back a trial or a version's number.
8. A trusted version is demoted only if it failed between two unbroken healthy probations of the
   same older trusted version.
9. The wrapper only ever sends to its own health socket.
10. A saved withdrawal is final, in spite of power cuts or one bad file, and a wrapper that has read
    it never launches that version.
11. Once the wrapper's memory is recorded, no file that's too large for it is accepted, in spite of
    one bad file.
12. The wrapper never signals a process that no launch from its folder started.

## Other rules

### Submissions
- A version is one file. A repeat has the newest version's bytes under any name, even if that
  version is rejected, demoted or withdrawn. `--again` adds it under the new name.
- The limit on its size goes by the smaller of the memory of `submit` and that of the last wrapper.
  Each is the machine's memory, or the limit that a cgroup or `STET_MEMORY` puts on that process.
- A wrapper records its memory before its first launch, and an earlier figure stands until the disk
  takes that. With both records of it removed, `submit` goes by its own memory. With neither sound,
  it refuses until a wrapper has recorded it again.
- Only the settings of the newest version, the current one and the reserves are kept. A version that
  was dropped never becomes a reserve again. To go back to it, submit the old file.

### Trials
- Only the newest version is ever tried, and if that is withdrawn, none is. It cuts short an older
  trial, but waits for a judge to finish, unless the version that is being judged is withdrawn.
- A postponed version is retried once the current one is healthy again. It may be the cure for what
  ails that one, so it's also retried after `--retry-after`, which never spends its last trial.
- A failed trial is left unjudged, and retried like a postponed one, if it met the wrapper's own
  trouble, or if its judge is stopped or withdrawn. If the current version is withdrawn before it
  has begun to judge, the next one judges, and the history names that one.
- With nothing trusted, a failed version is retried after `--retry-after`, or at the next start, and
  nothing runs once its trials have run out.

### Health
- A launch has passed once its heartbeats, counting `READY=1`, span the probation, however soon it
  then fails. A span that's longer by less than a tenth of `--watchdog` may not be enough yet.
- A heartbeat is timed to within a 20th of the watchdog period, and more closely as its deadline
  nears, however busy the socket is. If that leaves a doubt whether it was on time, the probation
  starts over, but the service doesn't fail. That's logged at most once a minute for each launch.
- A wrapper that's held up takes the waiting heartbeats to be as old as they could be. So if it's
  held up across a probation's end, and the service fails meanwhile, the failure counts.
- If it's held up past a heartbeat's deadline, an unfinished probation starts over, and the service
  gets one more watchdog period. After a delay of under half a period, it only gets that if a
  heartbeat is waiting.
- A complaint is the failure even if the service then exits at once. A status is cut to 200 bytes.

### Restarts and comparisons
- If the current version fails, it's restarted after 1 s, and the pause doubles up to a minute until
  it completes a probation, or is demoted or withdrawn. Those failures go in the log, not the
  history. A comparison skips one pause, which follows it if it blames the surroundings or meets the
  wrapper's own trouble. The log says why each launch is made.
- A judge's failure counts toward the three that begin a comparison, and a postponed version's retry
  doesn't start that count afresh.
- These call a comparison off, and start the count afresh: a stop, a power cut, a new version's
  first trial once it's counted, a promotion that's saved late, the withdrawal of the current
  version or a reserve, and the wrapper's own trouble. That includes a reserve that can't be given a
  working copy, which isn't passed over for an older one. After a withdrawal, the service keeps
  running if it's on the version that's then current.
- Every later trial waits for a comparison's end, and after a demotion, for the new current version
  to start.
- A demotion takes effect at once, even if the disk takes no writes, and has that time in the
  history. Until it's saved, `history` doesn't show it.

### Withdrawals
- A withdrawn version gets no more trials or verdicts, not even one that was waiting to be saved. A
  verdict or a demotion that was reached before its judge or reserve was withdrawn is still saved,
  unless that demotion would leave no trusted version.
- The wrapper begins to stop a withdrawn version within 3 s, even while trials are on hold, and the
  current one follows with no pause, even if a restart pause had begun. That isn't a failure. A slow
  disk, or hundreds of MB of settings, can make it later. An older version's trial is stopped too,
  if a newer one is submitted and withdrawn.
- `withdraw` takes a number from 1 up, so 0 is malformed. It refuses an unknown, rejected or demoted
  version. A repeat changes nothing and needs no room on the disk, but fails if the records can't be
  synced.

### Files
- The history's records are history.json and history.spare.json, and the memory's are memory.json
  and memory.spare.json. A record is bad if it's missing, unreadable, older than the other, over a
  quarter of the memory in size, or fails its checksum, as after an edit by hand. The other is then
  believed. If neither of the history's is sound, or they contradict each other or what a running
  wrapper has read, they're refused and left as they are.
- A link, or the wrong kind of file or folder, in place of one of the wrapper's own is a bad file
  too. It's never followed, and its repair removes it, with all that it holds. FOLDER itself may be
  a link. A hard link counts if it joins two records, or is to a working copy or service.lock.
- The files that the service reads are the working copies. Those of the kept versions are repaired
  like a record, and before each launch. If the disk won't allow that, a trusted version gets a copy
  in /dev/shm, which stays until a reboot if the wrapper is killed.
- Each repair is logged on standard error. `withdraw` also repairs the history's records, unless
  it's refused, and `history` writes nothing. A running wrapper notices within a second that one of
  those was written or removed, and reads its files again every 2 s, plus 10 s for each MB.
- If both of the history's records are removed, a running wrapper saves them again. With none
  running, every command refuses the folder for as long as it has working copies. If all of FOLDER
  is removed, a running wrapper doesn't remake it, unless it has to launch the service again.
- While a file can't be read, saved or repaired, no trial starts, the trusted versions still run,
  and the wrapper tries again every 30 s. An outcome or a demotion that's still unsaved is lost at a
  power cut, or at a stop if the disk still refuses. So is a pass, once a newer version is
  submitted.
- A save needs room for two new records beside the old ones, and changes nothing without it. One
  that fails as its files are moved into place may still use up a trial, or withdraw a version.
  Withdrawing it again makes sure.
- A save waits up to 10 s for another process's, which can delay a fallback. If history.lock is
  removed or replaced while a command holds it, the next doesn't wait for that one.
- FOLDER is private to the wrapper's user, who should be the service's user too.
- A folder from an earlier release opens, with no reserves if that release had none. It gets any
  spare or checksum that it lacks at the next `run` or `submit`, which logs that as a repair. A
  record with no checksum is only believed if there's no sound one that has. An earlier release
  ignores the memory's records, but refuses a history with a checksum, reserves, demotions or
  withdrawals if it's from before those.

### Processes
- Only one `run` can use a folder at a time. It refuses a missing program before it counts a trial,
  and once it has stopped the service for a signal, it ends by that signal.
- When the service ends, or the wrapper is killed, all that the service started gets SIGKILL, with
  no grace. The wrapper has two processes, and if one is killed, the other does that.
- A new wrapper waits up to 10 s in all for the leftovers that it finds, and for service.lock. Then
  it logs "an earlier launch may still be running", and starts the service anyway. If that file is
  removed, it's only made again at the next `run`, which then doesn't wait for it.
- A folder that's moved within its disk is the same folder. A copy or a restored backup is another,
  whose wrapper leaves the first one's processes alone.
- If nobody reads the wrapper's log, lines are dropped. The service shares that log, so its own
  writes may block, which counts as trouble in the surroundings.
