# probation

A smart lighting hub has to keep working after a bad settings update, with nobody there to fix it.
`probation` is a wrapper that runs such a service on Linux, and puts each new version of its
settings on trial. A version that stays healthy for a whole probation period becomes trusted. If it
fails, the wrapper falls back on the newest trusted version. A saved history explains each decision.

## How to run it

This example gives a stand-in controller one good version and one bad one. Run it once from the
project's top. The controller needs the `systemd-notify` command, though systemd needn't be running.

    stet build -o tmp/probation

    tmp/probation tmp/hub run --probation 2s example/lights.sh {settings} &
    echo brightness=80 > tmp/lights.conf;  tmp/probation tmp/hub submit tmp/lights.conf; sleep 8
    echo brightness=max > tmp/lights.conf; tmp/probation tmp/hub submit tmp/lights.conf; sleep 8
    tmp/probation tmp/hub history
    kill $!

Apart from its times, the history then reads:

    version 1 (lights.conf): trusted, and the one to fall back on
      2027-01-07T09:00:00Z  submitted
      2027-01-07T09:00:01Z  trial 1: passed its probation
    version 2 (lights.conf): rejected
      2027-01-07T09:00:08Z  submitted
      2027-01-07T09:00:08Z  trial 1: exited with code 1; rejected, as version 1 then ran well

### How a version is judged

The newest trusted version is called the **current** one, and it starts at boot. When a trial fails,
the fault may be in the surroundings, such as a dead radio, and not in the settings. So the current
version then runs for a probation of its own, as that trial's **judge**.

| The trial | Then the judge | The new version is |
|-|-|-|
| stays healthy for the probation | | **trusted**, and keeps running |
| fails | stays healthy for a probation | **rejected** |
| fails | fails too | **unproven**, and tried again later |
| is cut short by a power cut or a stop | | **unproven**, and tried again at the next start |

Every trial counts, however it ends, and a version whose trials have run out stays unproven.

Sometimes the wrapper can't start or watch the service at all, as when the program has been removed.
That's called **the wrapper's own trouble**, and it never gets a version rejected or demoted.

### When a trusted version goes bad

Up to two trusted versions before the current one are kept as **reserves**. If three launches in a
row of the current version fail before completing a probation, the wrapper begins a **comparison**
with them, which is a series of launches that tells bad settings from bad surroundings.

| Step | What's launched | If it completes a probation | If it fails |
|-|-|-|-|
| 1 | each reserve, newest first | step 2 follows | the next reserve is launched, if there's one |
| 2 | the current version | it stays | step 3 follows |
| 3 | that same reserve | the current version is **demoted** | the comparison ends |

A demotion is final, and the newest trusted version that's still kept becomes current. If the
reserves fail too, the surroundings are suspected, and the current version stays.

The wrapper can't see that a healthy version keeps the hall lights on all night, so you can
**withdraw** a version yourself. That's final too, and the current version takes over if the
withdrawn one was running. You can't withdraw the only trusted version left to start, so submit a
correction first, and wait until it has passed.

### Commands

FOLDER is where the history is kept. It's saved twice there, as two records. If any one file in
FOLDER goes bad, every command answers as if it hadn't, and `run` and `submit` repair it.

| Command | What it does |
|-|-|
| `probation FOLDER run [options] PROGRAM [ARGUMENTS...]` | It keeps the service running until SIGTERM, SIGINT or SIGHUP, and tries versions as they arrive. Start it at boot. |
| `probation FOLDER submit FILE` | It adds FILE as the newest version, which may have 3 trials, or `--trials N`. A repeat of the newest version's bytes is ignored, unless you pass `--again`. A file of over a 64th of the memory is refused, which is 8 MB on a hub with 512 MB. |
| `probation FOLDER withdraw N` | It takes a trusted or unproven version out of use for good. The wrapper needn't be running. |
| `probation FOLDER history` | It explains what has become of each version. |

| Option of `run` | Default | How long |
|-|-|-|
| `--startup` | 1m | the service has to become ready |
| `--watchdog` | 30s | it has for each heartbeat |
| `--probation` | 5m | it has to stay healthy |
| `--retry-after` | 15m | a failed version waits for the current one to recover |
| `--grace` | 10s | the service has between SIGTERM and SIGKILL |

The exit code is 1 for a failure, 2 for a mistake in the command line, and 101 if output was lost.

### What the service has to do

The service stays in the foreground, and reads the file whose path is in `$PROBATION_SETTINGS`,
which also replaces `{settings}` in its arguments. It mustn't write to that file, since the wrapper
takes that for damage and undoes it. `$PROBATION_VERSION` has the version's number.

It reports its health by systemd's `sd_notify` protocol. It sends `READY=1` to `$NOTIFY_SOCKET`
once, and then a heartbeat, `WATCHDOG=1`, about every half of `$WATCHDOG_USEC`. It fails if one of
those is late, if it exits with any code, or if it complains by `WATCHDOG=trigger` or `STOPPING=1`.
After a complaint, its latest `STATUS=` goes in the history.

## What's proved

The proofs mostly say what can't happen, and many assume that memory doesn't run out and that the
wrapper isn't being stopped. They go by the history that the wrapper has read.

- **Probation.** A launch passes only if its heartbeats span the whole probation before it fails,
  with no gap as long as the watchdog period, however late they're read. A pass is final. Only the
  wrapper's user or root is heard. This assumes that messages arrive in order, and that nobody can
  guess the random markers by which the wrapper times them.
- **Verdicts.** A version is trusted only if its own trial passed. It's rejected only if its trial
  failed, and its judge then passed. If the judge fails too, the judgment is postponed.
- **Trials.** Every launch is of a trusted version, or is a trial that was first counted and saved.
  No version gets more trials than it was allowed.
- **Falling back.** A failed trial is stopped, and the current version is due with no pause, unless
  that trial was about to be stopped anyway. Starting it needs no save of the history.
- **Demotions.** A version is demoted only if it failed between two passes of the same older trusted
  version, in three launches in a row, and never for the wrapper's own trouble.
- **Withdrawals.** A withdrawal is reported only after it's saved. A version is never launched once
  the wrapper has read its withdrawal or saved its demotion.
- **Trusted settings.** Once a version has been trusted, there's always a trusted one to start, and
  no version's settings ever change. Before each launch, the file in `$PROBATION_SETTINGS` is found
  to hold them, or is rewritten with them.
- **The history.** No change drops or rewrites a version, a trial, a verdict, a demotion or a
  withdrawal. A FOLDER is never taken for a new one while it has working-copies, the folder of the
  files that the service reads.
- **Damage.** What's saved reads back as it was, and a change to any one byte of a record is
  noticed. If one record is up to date, it makes no difference that the other is missing, unreadable
  or older, or has a wrong checksum. That leaves out a record that's too large to read, and one from
  the first release, which has no checksum.
- **Memory.** No version is added that's over a 64th of the wrapper's recorded memory, even if one
  of the two records of that has gone bad.
- **Signals.** Each launch inherits a mark of its FOLDER. Besides the launch that it's stopping, the
  wrapper only signals a process in which it found that mark, or that it traced to such a process.
- **The network.** The wrapper makes no connection, and only sends to its own health socket. That
  leaves out its log, the channel by which Stet starts the service, and what the service does.

The history is also checked each time that it's read, against its checksum, its own rules and what
that process already knows.

## What's only tested

- The wrapper gets on with its work, and in time. It tries new versions, falls back, saves each
  outcome and stops a withdrawn version.
- Comparisons begin, go on and are called off as described. The order of the launches is compared
  with a plain model.
- A save that succeeds has reached the disk, one that's cut short loses nothing, and processes take
  turns.
- A bad file, or a link in place of one, is found and repaired, with no change outside FOLDER.
- Options, health messages and exits are read correctly, even on a flooded socket, and `{settings}`
  is filled in.
- The wrapper records its memory, accepts a file that's within the limit, stops the service, reads
  the marks, and kills or waits for what an earlier launch left running.
- Neither a blocked log nor the largest accepted settings keep the service from running.

The tests in src/ run the whole program on a simulated machine, with kills, pauses, power cuts,
failing disks and simultaneous commands. The scripts in test/ use real processes and files. No real
power cut has been tried. `stet prove` checks the proofs, and `stet test --scripts` runs the tests.

## Known limits

- A `--grace` of over a minute is cut to 60 s for a controller that a script starts without `exec`.
- PROGRAM can't be inside FOLDER, and a FILE in FOLDER can't be a link to somewhere else. Both fail
  with "access is denied".
- A script whose interpreter is missing, or that has no `#!` line, isn't refused as a missing
  program is, and uses up trials.
- The health socket takes no file descriptors, so the `systemd-notify` command needs `--no-block`,
  and `FDSTORE=1` doesn't work.
- If FOLDER is removed or replaced under a running wrapper, a second `run` isn't refused.
- Restoring a backup of FOLDER undoes all that was saved since, including withdrawals. A wrapper
  that's running refuses that history, as it does any that it can't read, and so misses later
  withdrawals until it's restarted.
- Settings that were accepted before the wrapper first ran, or before you lowered its memory, may be
  too large for it. Then nothing starts, and withdrawing them doesn't help. Give it more memory
  until smaller versions have replaced them.
- A service that only just makes its deadlines may never complete a probation. If it's a judge,
  newer versions then wait until the wrapper's next start.
- If the wrapper is killed, the next one kills what's left of the service, which it knows by two
  marks: `$PROBATION_FOLDER_ID`, and a descriptor 3 on FOLDER/service.lock. So never copy that
  variable into another program's environment. A process can escape if it has lost both marks and
  every marked ancestor, if the wrapper's user can't see or kill it, or if another daemon started
  it. So can one from a release without marks, or from a FOLDER that has since been replaced.

## Where things are

NOTES.md has the finer rules.

| In src/ | What it has |
|-|-|
| main | The command line |
| supervisor, launch, purpose, pacing, backlog | The loop, and what it remembers |
| history, health, schedule, comparison, notice | The rules, with no input or output |
| service, inbox, leftovers | One launch, its health socket, and taking over from an earlier wrapper |
| store, history_records, memory | The saved history, and the wrapper's saved memory |
| records, record_files, checksum, turn | How each of those is saved twice, by one process at a time |
| working_copy, repairs, strays, patrol | The files that the service reads, and repairs to FOLDER |
| report, log | The wording |
