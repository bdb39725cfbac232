# probation

Runs a service on Linux, and puts each new version of its settings on probation. A version that stays
healthy is promoted. One that fails gives way to the newest trusted version, with nobody there to
help.

## Try it

    stet build -o tmp/probation

    tmp/probation tmp/hub run --probation 2s example/lights.sh {settings} &
    echo brightness=80 > tmp/lights.conf;  tmp/probation tmp/hub submit tmp/lights.conf; sleep 6
    echo brightness=max > tmp/lights.conf; tmp/probation tmp/hub submit tmp/lights.conf; sleep 6
    tmp/probation tmp/hub history
    kill $!

The history then reads:

    version 1 (lights.conf): trusted, and the one to fall back on
      2027-01-07T09:00:00Z  submitted
      2027-01-07T09:00:01Z  trial 1: passed its probation
    version 2 (lights.conf): rejected
      2027-01-07T09:00:06Z  submitted
      2027-01-07T09:00:06Z  trial 1: exited with code 1; rejected, as version 1 then ran well

## Commands

| Command | What it does |
|-|-|
| `probation FOLDER submit FILE` | Adds FILE as the newest version, which may have 3 trials, or `--trials N`. A repeat of the newest version is ignored, unless you pass `--again`. |
| `probation FOLDER run [options] PROGRAM [ARGUMENTS...]` | Keeps the service running until SIGTERM, SIGINT or SIGHUP, and tries versions as they arrive. Start it at boot. |
| `probation FOLDER history` | Explains which versions are trusted, rejected or unproven. |

| Option of `run` | Default | How long |
|-|-|-|
| `--startup` | 1m | the service has to become ready |
| `--watchdog` | 30s | it has for each heartbeat |
| `--probation` | 5m | it has to stay healthy |
| `--retry-after` | 15m | a failed version waits for the trusted one to recover |
| `--grace` | 10s | the service has between SIGTERM and SIGKILL |

The exit code is 1 for a failure, and 2 for a mistake in the command line.

## What the service has to do

It stays in the foreground, and reads the file whose path is in `$PROBATION_SETTINGS`, which also
replaces `{settings}` in its arguments. `$PROBATION_VERSION` has the version's number.

It reports its health by systemd's `sd_notify` protocol, though systemd isn't needed. It sends
`READY=1` to `$NOTIFY_SOCKET` once, and then `WATCHDOG=1` about every half of `$WATCHDOG_USEC`. It
fails if one of those is late, if it exits with any code, or if it sends `WATCHDOG=trigger` or
`STOPPING=1`. In those two cases its latest `STATUS=` goes in the history. The socket takes no file
descriptors, so the `systemd-notify` command needs `--no-block`.

## How a version is judged

| The trial | Then the trusted version | The new version is |
|-|-|-|
| stays healthy for the probation | | **trusted**, and keeps running |
| fails | stays healthy for a probation | **rejected** |
| fails | fails too | **unproven**, and tried again later |
| is cut short by a power cut or a stop | | **unproven**, and tried again at the next start |

Every trial counts, however it ends. A version whose trials have run out stays unproven, and the
trusted one runs. NOTES.md has the finer rules.

## What's proved

- **Probation.** A launch counts as proven only if it hasn't failed, and its run of heartbeats
  spans the whole probation with no gap as long as the watchdog period. A failure can't be undone.
  The history promotes a version only if it's the newest, and is told that it passed a trial that
  had no outcome yet.
- **Trials.** The service is launched only on the trusted version's number, or once each time that
  the store says it has counted a trial of that version. No history holds more trials of a version than it was allowed.
- **Trusted settings.** The history holds the settings of the newest version that has passed, and
  they only ever give way to those of a version that's being promoted.
- **Verdicts.** No change to the history drops a version, lowers its count of trials, or alters one
  that's trusted or rejected.
- **Outages.** While a trusted version exists but isn't seen to be healthy, the schedule won't spend
  the last trial of a version whose previous trial failed.

## What's only tested

- That changes reach the disk and survive power cuts, and that the service gets the right file.
- Reading health messages, noticing exits and stopping processes.
- The loop that joins the proved parts: falling back, telling the schedule what's running, and
  choosing which outcome to record, including rejected or postponed.

These run the whole program on a simulated machine, with kills, power cuts, failing disks and
simultaneous submissions. The scripts in test/ use real processes and signals, 18,000 versions and
20 MB of settings. The history's own rules are also checked each time that it's read.

## Where things are

| In src/ | What it has |
|-|-|
| history, health, schedule, notice, report | The rules and the wording, with no input or output |
| store, working_copy | FOLDER/history.json, and the files that the service reads |
| service, inbox | The service's processes, and its socket |
| supervisor, main | The loop, and the command line |
