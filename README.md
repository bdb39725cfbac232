# probation

Runs a service on Linux, and puts each new version of its settings on probation. A version that stays
healthy is promoted. One that fails gives way to the newest trusted version, with nobody there to
help.

## Try it

    stet build -o tmp/probation

    tmp/probation tmp/hub run --probation 2s example/lights.sh {settings} &
    echo brightness=80 > tmp/lights.conf;  tmp/probation tmp/hub submit tmp/lights.conf; sleep 6
    echo brightness=max > tmp/lights.conf; tmp/probation tmp/hub submit tmp/lights.conf; sleep 6
    tmp/probation tmp/hub history
    kill $!

The history then reads:

    version 1 (lights.conf): trusted, and the one to fall back on
      2027-01-07T09:00:00Z  submitted
      2027-01-07T09:00:01Z  trial 1: passed its probation
    version 2 (lights.conf): rejected
      2027-01-07T09:00:06Z  submitted
      2027-01-07T09:00:06Z  trial 1: exited with code 1; rejected, as version 1 then ran well

## Commands

| Command | What it does |
|-|-|
| `probation FOLDER submit FILE` | Adds FILE as the newest version, which may have 3 trials, or `--trials N`. A repeat of the newest version is ignored, unless you pass `--again`. A file of over a 32nd of the machine's memory is refused. |
| `probation FOLDER run [options] PROGRAM [ARGUMENTS...]` | Keeps the service running until SIGTERM, SIGINT or SIGHUP, and tries versions as they arrive. Start it at boot. |
| `probation FOLDER history` | Explains which versions are trusted, rejected or unproven. |

| Option of `run` | Default | How long |
|-|-|-|
| `--startup` | 1m | the service has to become ready |
| `--watchdog` | 30s | it has for each heartbeat |
| `--probation` | 5m | it has to stay healthy |
| `--retry-after` | 15m | a failed version waits for the trusted one to recover |
| `--grace` | 10s | the service has between SIGTERM and SIGKILL |

The exit code is 1 for a failure, 2 for a mistake in the command line, and 101 if output was lost.

## What the service has to do

It stays in the foreground, and reads the file whose path is in `$PROBATION_SETTINGS`, which also
replaces `{settings}` in its arguments. `$PROBATION_VERSION` has the version's number.

It reports its health by systemd's `sd_notify` protocol, though systemd isn't needed. It sends
`READY=1` to `$NOTIFY_SOCKET` once, and then `WATCHDOG=1` about every half of `$WATCHDOG_USEC`. It
fails if one of those is late, if it exits with any code, or if it sends `WATCHDOG=trigger` or
`STOPPING=1`. In those two cases its latest `STATUS=` goes in the history. The socket takes no file
descriptors, so the `systemd-notify` command needs `--no-block`, and `FDSTORE=1` doesn't work.

## How a version is judged

| The trial | Then the trusted version | The new version is |
|-|-|-|
| stays healthy for the probation | | **trusted**, and keeps running |
| fails | stays healthy for a probation | **rejected** |
| fails | fails too | **unproven**, and tried again later |
| is cut short by a power cut or a stop | | **unproven**, and tried again at the next start |

Every trial counts, however it ends. A version whose trials have run out stays unproven, and the
trusted one runs. NOTES.md has the finer rules.

## What's proved

Many of these proofs assume that memory doesn't run out, and that the wrapper isn't being stopped.

- **Probation.** A launch counts as proven only if it hasn't failed, and its run of heartbeats spans
  the whole probation with no gap as long as the watchdog period. That holds whenever each heartbeat
  was sent, between the last look that found no message waiting and the time that it was read. A
  complaint that's read fails the launch for good, and only the wrapper's user or root is heard.
  Every launch is held to the same limits, which the loop was given. The proof takes the system's
  word that messages arrive in order, and that none was waiting.
- **Verdicts.** `passed` is saved only for a trial whose own launch was proven. `rejected` is saved
  only if that trial's launch failed, and the trusted version was then launched in its place and
  proven. If that launch fails too, the outcome that's set aside for saving is `postponed`.
- **Trials.** The service is launched only on the trusted version, or once for each trial that has
  been counted. A trial is counted only if the history in the file had one left, and an update that
  used it up has succeeded. No history holds more trials of a version than it was allowed.
- **Trusted settings.** The history holds the settings of the newest version that has passed, and
  they only ever give way to those of a version that's being promoted. A launch gets a file that was
  found to hold its version's settings, or was given them. However large that file has grown, the
  read is limited to their size. Filling in `{settings}` is only tested.
- **The history.** No change drops or rewrites a version, a trial or a verdict. Only a version's
  latest trial can get further, and it gets the very outcome that was given. A process never takes up
  a history from the file that contradicts the one it already knows. That stops at the end of the
  process: an older copy that's put back while no wrapper runs is believed.
- **Damage.** What's saved reads back as it was, and a change to any one byte of the file is noticed.
  A history from the first release has no checksum until it's saved again.
- **Falling back.** A failed trial is stopped, and the trusted version is due at once, unless the
  wrapper is stopping. The step that starts it never saves the history, and only the want of a
  working copy keeps it from trying. That the loop gets to that step is only tested. It first tries
  to save the failure, so a slow disk delays it, and a `submit` that's stuck does so by up to 10 s.
- **Outages.** While a trusted version exists but isn't seen to be healthy, the schedule won't spend
  the last trial of a version whose previous trial failed. Telling it what's running is only tested.

## What's checked as it runs

Each time that the history is read, it's checked against its checksum, against its own rules, and
against what that process has already read or saved. One that fails is refused, and isn't repaired.

## What's only tested

- That an update which succeeds has reached the disk, and survives a power cut.
- That the loop makes progress: it tries new versions, falls back and saves each outcome, and saves
  again a history that has been removed.
- What a health message means, noticing exits, stopping processes, and reading the options.
- That the last outcome is saved at a shutdown, and that a new wrapper waits for the old service.
- That neither a blocked log nor the largest settings that are accepted keep the service from
  running.

These run the whole program on a simulated machine, with kills, pauses, power cuts, failing disks,
a damaged history and simultaneous submissions, and through generated runs of such events. The
scripts in test/ use real processes and signals, including SIGSTOP, blocked logs, 18,000 versions and
20 MB of settings. No real power cut has been tried.

## Where things are

| In src/ | What it has |
|-|-|
| history, health, schedule, notice, report | The rules and the wording, with no input or output |
| store, checksum, working_copy | FOLDER/history.json, and the files that the service reads |
| service, inbox | The service's processes, and its socket |
| supervisor, main | The loop, and the command line |
