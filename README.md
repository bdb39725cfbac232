# probation

Runs a service on Linux, and puts each new version of its settings on probation. A version that stays
healthy is promoted. One that fails gives way to the newest trusted version, with nobody there to
help. If that one later goes bad too, it gives way to an older one.

## Try it

    stet build -o tmp/probation

    tmp/probation tmp/hub run --probation 2s example/lights.sh {settings} &
    echo brightness=80 > tmp/lights.conf;  tmp/probation tmp/hub submit tmp/lights.conf; sleep 6
    echo brightness=max > tmp/lights.conf; tmp/probation tmp/hub submit tmp/lights.conf; sleep 6
    tmp/probation tmp/hub history
    kill $!

The history then reads:

    version 1 (lights.conf): trusted, and the one to fall back on
      2027-01-07T09:00:00Z  submitted
      2027-01-07T09:00:01Z  trial 1: passed its probation
    version 2 (lights.conf): rejected
      2027-01-07T09:00:06Z  submitted
      2027-01-07T09:00:06Z  trial 1: exited with code 1; rejected, as version 1 then ran well

## Commands

| Command | What it does |
|-|-|
| `probation FOLDER submit FILE` | Adds FILE as the newest version, which may have 3 trials, or `--trials N`. A repeat of the newest version's bytes, under any name, is ignored, unless you pass `--again`. A file of over a 64th of the machine's memory is refused, which is 8 MB on a hub with 512 MB. |
| `probation FOLDER run [options] PROGRAM [ARGUMENTS...]` | Keeps the service running until SIGTERM, SIGINT or SIGHUP, and tries versions as they arrive. Start it at boot. |
| `probation FOLDER withdraw N` | Takes version N, which is trusted or unproven, out of use for good. The wrapper needn't be running. |
| `probation FOLDER history` | Explains which versions are trusted, rejected, demoted, withdrawn or unproven. |

| Option of `run` | Default | How long |
|-|-|-|
| `--startup` | 1m | the service has to become ready |
| `--watchdog` | 30s | it has for each heartbeat |
| `--probation` | 5m | it has to stay healthy |
| `--retry-after` | 15m | a failed version waits for the trusted one to recover |
| `--grace` | 10s | the service has between SIGTERM and SIGKILL |

The exit code is 1 for a failure, 2 for a mistake in the command line, and 101 if output was lost.

## What the service has to do

It stays in the foreground, and reads the file whose path is in `$PROBATION_SETTINGS`, which also
replaces `{settings}` in its arguments. `$PROBATION_VERSION` has the version's number.

**It mustn't write to that file.** The wrapper can't tell such a write from damage, and undoes it
within seconds, so a service has to keep its state elsewhere.

It reports its health by systemd's `sd_notify` protocol, though systemd isn't needed. It sends
`READY=1` to `$NOTIFY_SOCKET` once, and then `WATCHDOG=1` about every half of `$WATCHDOG_USEC`. It
fails if one of those is late, if it exits with any code, or if it sends `WATCHDOG=trigger` or
`STOPPING=1`. In those two cases its latest `STATUS=` goes in the history. The socket takes no file
descriptors, so the `systemd-notify` command needs `--no-block`, and `FDSTORE=1` doesn't work.

## How a version is judged

| The trial | Then the trusted version | The new version is |
|-|-|-|
| stays healthy for the probation | | **trusted**, and keeps running |
| fails | stays healthy for a probation | **rejected** |
| fails | fails too | **unproven**, and tried again later |
| is cut short by a power cut or a stop | | **unproven**, and tried again at the next start |

Every trial counts, however it ends. A version whose trials have run out stays unproven, and the
trusted one runs. NOTES.md has the finer rules.

## When a trusted version goes bad

The settings of up to three trusted versions are kept. The newest is the **current** one, which
starts at boot and judges trials. The others are **reserves**. If three launches in a row of the
current version fail before completing a probation, it's compared with them:

| Step | What's launched | If it completes a probation | If it fails |
|-|-|-|-|
| 1 | each reserve, newest first | step 2 | the next reserve, if there's one |
| 2 | the current version | it stays | step 3 |
| 3 | that same reserve | the current version is **demoted** | the comparison ends |

If every reserve fails in step 1, or the reserve fails in step 3, the surroundings are suspected,
and the current version restarts after its usual pause. A stop, a power cut, a new version's first
trial, the withdrawal of the current version or a reserve, or the wrapper's own trouble calls a
comparison off. The log says why each launch is made.

After a demotion, the newest version that's still kept becomes current, even if the disk takes no
writes. Once the demotion is saved it's final, and the history has a line for it:

    2027-01-07T09:30:00Z  demoted: exited with code 3, while version 1 ran well before and after

## When a version is healthy but wrong

The wrapper can't see that a version keeps the hall lights on all night, so withdraw it:

    $ probation hub withdraw 2
    version 2 is withdrawn

By then it's saved, and final. The version gets no more trials or verdicts, and is no longer current
or a reserve. If it's running, the wrapper begins to stop it within 3 s, and the newest trusted
version that's still kept follows with no pause. A trial that it was judging is left unjudged. If
it's the newest version, its bytes are still a repeat, and no older one is tried in its place.

Withdrawing it again changes nothing. An unknown, rejected or demoted version is refused. **So is
the only trusted version left to start.** Submit a correction first, and wait until it has passed.

## When a file goes bad

The history is saved twice in FOLDER, as history.json and history.spare.json. If any one file is
altered, cut short, removed or replaced by an older copy, every command answers as if it hadn't
been. `run` and `submit` repair it, and say so on standard error. If the disk won't take the repair,
the trusted versions still start, and trials wait. If neither record is sound, or they contradict
each other, commands refuse and change nothing.

## What's proved

Many of these proofs assume that memory doesn't run out, and that the wrapper isn't being stopped.

- **Probation.** A launch counts as proven only if it hasn't failed, and its run of heartbeats spans
  the whole probation with no gap as long as the watchdog period. That holds whenever each heartbeat
  was sent, between the wrapper's last bookmark ahead of it and the time that it was read. A
  bookmark is a message that the wrapper sends to its own socket. A complaint that's read fails the
  launch for good, and only the wrapper's user or root is heard. Every launch is held to the same
  limits, which the loop was given. The proof takes the system's word that messages arrive in order,
  and that nobody can guess a bookmark.
- **Verdicts.** `passed` is saved only for a trial whose own launch was proven. `rejected` is saved
  only if that trial's launch failed, and the trusted version was then launched in its place and
  proven. If that launch fails too, the outcome that's set aside for saving is `postponed`.
- **Demotions.** A version is demoted only after three launches that directly followed each other:
  an older trusted version was proven, this one failed, and that same older one was proven again.
  The wrapper's own trouble doesn't count as that failure, which is the one that's saved. A version
  that the wrapper's history has as demoted is never launched. When a comparison begins, and which
  reserves it tries, are only tested.
- **Withdrawals.** "version N is withdrawn" is printed only after a save that has the withdrawal has
  succeeded. Trouble with the files aside, it's refused just for an unknown, rejected or demoted
  version, or the only trusted one that's kept. It changes no other version's record, and the
  withdrawn one's never changes again. A version that the wrapper's history has as withdrawn is
  never launched, and if it's running, its launch gives no result. When the wrapper reads a
  withdrawal, and what it then stops or calls off, are only tested.
- **Trials.** The service is launched only on a trusted version, or once for each trial that has
  been counted. A reserve is launched only for a comparison, or while a demotion is waiting to be
  saved. A trial is counted only if the history in the files had one left, and a save that used it
  up has succeeded. No history holds more trials of a version than it was allowed. Without
  `--again`, a submission adds a version just when its bytes differ from the newest version's.
- **Trusted settings.** Once a version has been trusted, the history always holds the settings of
  the newest trusted one, and no version's settings ever change. A promotion keeps the version that
  it replaces, and the newest reserve. A demotion or a withdrawal drops no other kept version, and
  never takes the last. The wrapper always has one of them to start, whatever is unsaved. A launch
  gets a file that was found to hold its version's settings, or was given them. However large that
  file has grown, the read is limited to their size. Filling in `{settings}` is only tested.
- **The history.** No change drops or rewrites a version, a trial, a verdict, a demotion or a
  withdrawal. Only a version's latest trial can get further, and it gets the very outcome that was
  given. A process never takes up a history from the files that contradicts the one it already
  knows. That stops at the end of the process: older copies of both records, put back while no
  wrapper runs, are believed.
- **Damage.** What's saved reads back as it was, and a change to any one byte of a record is
  noticed. If either record is missing, can't be read, fails its checksum, has none or is an older
  copy, and the other is up to date, the same history is read back. Two sound ones that contradict
  each other are refused. After a save succeeds, each record was found to hold its bytes or was
  given them. A history from the first release has no checksum until it's saved again. When to
  repair is only tested.
- **A lost history.** A folder is only taken for a new one if it has no working-copies folder. That
  every launch leaves one there is only tested.
- **Falling back.** A failed trial is stopped, and the trusted version is due at once, unless the
  wrapper is stopping, or was about to stop that launch anyway. The step that starts it never saves
  the history, and only the want of a working copy keeps it from trying. That the loop gets to that
  step is only tested. It first tries to save the failure, so a slow disk delays it, and a `submit`
  that's stuck does so by up to 10 s.
- **Outages.** While a trusted version exists but isn't seen to be healthy, the schedule won't spend
  the last trial of a version whose previous trial failed. During a comparison, it allows just a
  first trial. Telling it what's running is only tested.
- **The network.** The wrapper only sends to an address that it has bound its own health socket to,
  and makes no connection. That leaves out its log, the private channel by which Stet starts and
  stops the service, and what the service itself does.

## What's checked as it runs

Each time that the history is read, it's checked against its checksum, against its own rules, and
against what that process has already read or saved. A record that fails the first two is repaired
from the other. A history that fails the last is refused, and isn't repaired.

## What's only tested

- That a save which succeeds has reached the disk, that one which is cut short loses nothing, and
  that processes take turns.
- That the loop makes progress: it tries new versions, falls back and saves each outcome, and finds
  and repairs a bad record or working copy.
- That comparisons begin, go on and are called off as described, and that a demotion takes effect at
  once and is saved when it can be. The order of the launches is compared with a plain model.
- That a withdrawn version is stopped in time, that the current one follows, and that nothing else
  is interrupted. That's in the plain model too.
- That a busy service is promoted on time, that other messages don't stand in for its heartbeats,
  and that a probation which starts over is logged.
- What a health message means, noticing exits, stopping processes, and reading the options.
- That a waiting verdict is saved at a shutdown, and that a new wrapper waits for the old service.
- That neither a blocked log nor the largest settings that are accepted keep the service from
  running, with both reserves and a candidate.

These run the whole program on a simulated machine, with kills, pauses, power cuts, failing disks,
damaged files and simultaneous submissions and withdrawals, and through generated runs of such
events. The scripts in test/ use real processes and signals, including SIGSTOP, blocked logs, a
flooded socket, 18,000 versions and 20 MB of settings. No real power cut has been tried.

## Where things are

| In src/ | What it has |
|-|-|
| history, health, schedule, comparison, notice, report | The rules and the wording, with no input or output |
| store, records, checksum | The history's two records in FOLDER |
| working_copy, patrol | The files that the service reads, and how often files are read again |
| service, inbox | The service's processes, and its socket |
| supervisor, main | The loop, and the command line |
