# probation

Runs a service on Linux, and puts each new version of its settings on probation. A version that stays
healthy is promoted. One that fails gives way to the newest trusted version, with nobody there to
help. If that one later goes bad too, it gives way to an older one.

## Try it

    stet build -o tmp/probation

    tmp/probation tmp/hub run --probation 2s example/lights.sh {settings} &
    echo brightness=80 > tmp/lights.conf;  tmp/probation tmp/hub submit tmp/lights.conf; sleep 6
    echo brightness=max > tmp/lights.conf; tmp/probation tmp/hub submit tmp/lights.conf; sleep 6
    tmp/probation tmp/hub history
    kill $!

The history then reads:

    version 1 (lights.conf): trusted, and the one to fall back on
      2027-01-07T09:00:00Z  submitted
      2027-01-07T09:00:01Z  trial 1: passed its probation
    version 2 (lights.conf): rejected
      2027-01-07T09:00:06Z  submitted
      2027-01-07T09:00:06Z  trial 1: exited with code 1; rejected, as version 1 then ran well

## Commands

| Command | What it does |
|-|-|
| `probation FOLDER submit FILE` | Adds FILE as the newest version, which may have 3 trials, or `--trials N`. A repeat of the newest version's bytes, under any name, is ignored, unless you pass `--again`. A file of over a 64th of the memory is refused, which is 8 MB on a hub with 512 MB. That's its own memory or that of the last `run` on FOLDER, whichever is smaller. |
| `probation FOLDER run [options] PROGRAM [ARGUMENTS...]` | Keeps the service running until SIGTERM, SIGINT or SIGHUP, and tries versions as they arrive. Start it at boot. |
| `probation FOLDER withdraw N` | Takes version N, which is trusted or unproven, out of use for good. The wrapper needn't be running. |
| `probation FOLDER history` | Explains which versions are trusted, rejected, demoted, withdrawn or unproven. |

| Option of `run` | Default | How long |
|-|-|-|
| `--startup` | 1m | the service has to become ready |
| `--watchdog` | 30s | it has for each heartbeat |
| `--probation` | 5m | it has to stay healthy |
| `--retry-after` | 15m | a failed version waits for the trusted one to recover |
| `--grace` | 10s | the service has between SIGTERM and SIGKILL |

The exit code is 1 for a failure, 2 for a mistake in the command line, and 101 if output was lost.

**Settings that are already accepted can still be too large.** The wrapper's memory is only recorded
by `run`, once the disk takes it. A file that's submitted before that, or before you lower that
memory, was held to a higher limit. If the wrapper has no room for it, nothing starts, not even the
trusted version, and withdrawing it doesn't help. So start the wrapper before you submit anything
large. To recover, give it more memory until smaller versions have replaced that one.

## What the service has to do

It stays in the foreground, and reads the file whose path is in `$PROBATION_SETTINGS`, which also
replaces `{settings}` in its arguments. `$PROBATION_VERSION` has the version's number.

**It mustn't write to that file.** The wrapper can't tell such a write from damage, and undoes it
within seconds, so a service has to keep its state elsewhere.

It reports its health by systemd's `sd_notify` protocol, though systemd isn't needed. It sends
`READY=1` to `$NOTIFY_SOCKET` once, and then `WATCHDOG=1` about every half of `$WATCHDOG_USEC`. It
fails if one of those is late, if it exits with any code, or if it sends `WATCHDOG=trigger` or
`STOPPING=1`. In those two cases its latest `STATUS=` goes in the history, even if it then exits at
once. The socket takes no file descriptors, so the `systemd-notify` command needs `--no-block`, and
`FDSTORE=1` doesn't work.

## When the wrapper is killed

The wrapper has two processes, and if the first is killed, the second kills all that the service
started. If the second is killed too, as by `kill -9 $(pidof PATH)`, the next wrapper does that
before its first launch. If only the second is, the first does. It looks in /proc for a process that
has either of two marks from a launch in this FOLDER, or descends from one that has:

- the variable `$PROBATION_FOLDER_ID`, so never copy that into another program's environment
- descriptor 3 as the launch inherited it, on the file that's still at FOLDER/service.lock

These can still escape:

- A process that has lost both marks, and has no marked ancestor left.
- One that the wrapper's user can't look into or kill, as under `sudo`, or that's stuck in the
  kernel.
- One that another daemon started for the service, or that runs where /proc doesn't show it.
- One from a release before this one, or from a FOLDER that has since been replaced by a copy.

If the wrapper finds one and can't kill it, or one still holds service.lock, it waits up to 10 s,
logs "an earlier launch may still be running", and starts the service anyway.

## How a version is judged

| The trial | Then the trusted version | The new version is |
|-|-|-|
| stays healthy for the probation | | **trusted**, and keeps running |
| fails | stays healthy for a probation | **rejected** |
| fails | fails too | **unproven**, and tried again later |
| is cut short by a power cut or a stop | | **unproven**, and tried again at the next start |

A launch has passed once its heartbeats, counting `READY=1`, span the probation, however soon it
then fails. That goes for a trial, a judge and a comparison alike. **The margin is a tenth of
`--watchdog`:** a span that's longer than the probation by less than that may not be enough yet. If
the wrapper is itself held up, as by SIGSTOP or a slow disk, it can't tell when the waiting
heartbeats were sent. It takes them to be as old as they could be, so a failure in that time still
counts.

Every trial counts, however it ends. A version whose trials have run out stays unproven, and the
trusted one runs. NOTES.md has the finer rules.

## When a trusted version goes bad

The settings of up to three trusted versions are kept. The newest is the **current** one, which
starts at boot and judges trials. The others are **reserves**. If three launches in a row of the
current version fail before completing a probation, it's compared with them:

| Step | What's launched | If it completes a probation | If it fails |
|-|-|-|-|
| 1 | each reserve, newest first | step 2 | the next reserve, if there's one |
| 2 | the current version | it stays | step 3 |
| 3 | that same reserve | the current version is **demoted** | the comparison ends |

If every reserve fails in step 1, or the reserve fails in step 3, the surroundings are suspected,
and the current version restarts after its usual pause. A stop, a power cut, a new version's first
trial, the withdrawal of the current version or a reserve, or the wrapper's own trouble calls a
comparison off. The log says why each launch is made.

After a demotion, the newest version that's still kept becomes current, even if the disk takes no
writes. Once the demotion is saved it's final, and the history has a line for it:

    2027-01-07T09:30:00Z  demoted: exited with code 3, while version 1 ran well before and after

## When a version is healthy but wrong

The wrapper can't see that a version keeps the hall lights on all night, so withdraw it:

    $ probation hub withdraw 2
    version 2 is withdrawn

By then it's saved, and final. The version gets no more trials or verdicts, and is no longer current
or a reserve. If it's running, the wrapper begins to stop it within 3 s, and the newest trusted
version that's still kept follows with no pause. A trial that it was judging is left unjudged. If
it's the newest version, its bytes are still a repeat, and no older one is tried in its place.

Withdrawing it again changes nothing. An unknown, rejected or demoted version is refused. **So is
the only trusted version left to start.** Submit a correction first, and wait until it has passed.

## When a file goes bad

The history is saved twice in FOLDER, as history.json and history.spare.json. If any one file is
altered, cut short, removed or replaced by an older copy, every command answers as if it hadn't
been. So it does if a link, a stray file or a folder takes the place of anything in FOLDER. `run`
and `submit` repair it, and say so on standard error. A repair follows no link, and changes nothing
outside FOLDER. If the disk won't take the repair, the trusted versions still start, and trials
wait. If neither record is sound, or they contradict each other, commands refuse and change nothing.

## What's proved

Three limits apply throughout:

- The proofs mostly say what can't happen. That the wrapper does get on with its work, and how soon,
  is only tested.
- A wrapper goes by the history that it has read. If it can't read a later one, or refuses it, it
  misses any withdrawal there, and keeps running that version. And if older copies of both records
  are put back while no wrapper runs, they're believed, which undoes all that was saved since.
- Many of the proofs assume that memory doesn't run out, and that the wrapper isn't being stopped.

The rules:

- **Probation.** A launch passes only if its heartbeats span the whole probation before it fails,
  with no gap as long as the watchdog period. That goes by when they were sent, however late they're
  read. A pass is final, and is reported ahead of any later failure. The margin is only tested. Once
  a complaint is read, the launch has failed for good. If it failed by that complaint, its exit
  isn't reported instead. Only the wrapper's user or root is heard, and every launch has the same
  time limits. The wrapper times heartbeats by sending random markers to its own socket, so this
  assumes that messages arrive in order, and that nobody can guess a marker.
- **Verdicts.** A version is trusted only if its own trial passed. It's rejected only if its trial
  failed, and the current version was then launched in its place and passed. If that fails too, the
  judgment is postponed.
- **Demotions.** A version is demoted only after three launches in a row: an older trusted version
  passed, this one failed, and the same older one passed again. That failure is the one that's
  saved, and is never the wrapper's own trouble. Once the demotion is saved, that version is never
  launched again.
- **Withdrawals.** "version N is withdrawn" is printed only after the withdrawal is saved. Trouble
  with the files aside, it's refused just for an unknown, rejected or demoted version, or the only
  trusted one that's kept. It changes no other version's lines in the history, and that version's
  never change again. Once the wrapper has read it, the version is never launched, and a launch
  that's still running can't pass, fail or judge another. Stopping that launch is only tested.
- **Trials.** Every launch is of a trusted version, or is a trial that was first counted and saved.
  No version gets more trials than it was allowed. A reserve is launched only for a comparison, or
  while a demotion is waiting to be saved. Without `--again`, a submission adds a version just when
  its bytes differ from the newest version's.
- **Trusted settings.** Once a version has been trusted, there's always a trusted one to start, and
  the history holds the settings of the newest. No version's settings ever change. A promotion keeps
  the version that it replaces, and the newest reserve. A demotion or a withdrawal drops no other
  kept version. Before each launch, the file in `$PROBATION_SETTINGS` is found to hold that
  version's settings, or is rewritten with them. That check never reads more than their size.
  Filling in `{settings}` is only tested.
- **The history.** No change drops or rewrites a version, a trial, a verdict, a demotion or a
  withdrawal. An outcome is saved unaltered, and only on the trial that it's about. A running
  wrapper or command never accepts a history that contradicts the one that it already knows.
- **Damage.** What's saved reads back as it was, and a change to any one byte of a record is
  noticed. If one record is up to date, it makes no difference that the other is missing,
  unreadable or older, or has a wrong checksum or none. Two sound records that contradict each other
  are refused. After a save succeeds, both records hold it. There are two exceptions: a record of
  over a quarter of the reader's memory isn't read, and one from the first release has no checksum
  until it's saved again. That a bad record gets repaired is only tested.
- **Memory.** No version is added that's over a 64th of the wrapper's recorded memory, which
  `submit` reads in the same turn as it saves. If one record of that memory is up to date, it makes
  no difference that the other is missing, unreadable or older, or has a wrong checksum. That a
  wrapper records its memory, and that a file within the limit is accepted, is only tested.
- **A lost history.** A folder that has a working-copies folder is never taken for a new one. That
  every launch leaves one there is only tested.
- **Falling back.** A failed trial is stopped, and the current version is due with no pause, unless
  the wrapper was about to stop that trial anyway. Starting the current version needs a copy of its
  settings, but no save of the history. That it then starts is only tested. It can be delayed by
  `--grace`, and since the wrapper first tries to save the failure, by a slow disk, or for up to
  10 s by another command that's stuck, or by a process that can't be killed.
- **Outages.** If there's a trusted version, a version whose previous trial failed only gets its
  last trial once the service is healthy. During a comparison, only a version's first trial can
  start. Working out whether the service is healthy, or in a comparison, is only tested.
- **Signals.** Besides the launch that it's stopping, the wrapper only signals a process in which it
  found a mark, or whose parent it traced to one. It names each by its start time as well as its
  number, by which Linux tells it from a later one. Reading the marks is only tested.
- **The network.** The wrapper makes no connection, and only sends to its own health socket. That
  leaves out its log, the private channel by which Stet starts and stops the service, and what the
  service itself does.

## What's checked as it runs

Each time that the history is read, it's checked against its checksum, against its own rules, and
against what that process has already read or saved. A record that fails the first two is repaired
from the other. A history that fails the last is refused, and isn't repaired.

## What's only tested

- That a save which succeeds has reached the disk, that one which is cut short loses nothing, and
  that processes take turns.
- That the loop makes progress: it tries new versions, falls back and saves each outcome, and finds
  and repairs a bad record or working copy.
- That a link or a stray anywhere in FOLDER is survived and repaired, with no change outside it.
- That comparisons begin, go on and are called off as described, and that a demotion takes effect at
  once and is saved when it can be. The order of the launches is compared with a plain model.
- That a withdrawn version is stopped in time, that the current one follows, and that nothing else
  is interrupted. That's in the plain model too.
- That a busy service is promoted on time, that other messages don't stand in for its heartbeats,
  and that a probation which starts over is logged.
- That a complaint which was sent before an exit is read, and that a flood doesn't hold that up.
- What a health message means, noticing exits, stopping processes, and reading the options.
- That a waiting verdict is saved at a shutdown, and that a new wrapper kills what's left of the old
  service, or waits for it.
- That neither a blocked log nor the largest settings that are accepted keep the service from
  running, with both reserves and a candidate.

These run the whole program on a simulated machine, with kills, pauses, power cuts, failing disks,
damaged files and simultaneous submissions and withdrawals, and through generated runs of such
events. The scripts in test/ use real processes and signals, including SIGSTOP, blocked logs, a
flooded socket, 18,000 versions and 20 MB of settings. No real power cut has been tried.

## Where things are

| In src/ | What it has |
|-|-|
| history, health, schedule, comparison, notice, report | The rules and the wording, with no input or output |
| store, records, checksum, memory | The two records in FOLDER of the history, and of the wrapper's memory |
| working_copy, patrol | The files that the service reads, and how often files are read again |
| strays | Links and other things in place of the wrapper's own files |
| service, leftovers, inbox | The service's processes, those that outlive a wrapper, and its socket |
| supervisor, main | The loop, and the command line |
