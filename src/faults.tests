// These tests run the real main on a simulated machine whose disk and power fail.
import io
import tasks
import server/scenarios {
  HostProcess, main_host, power_loss, run_command, set_disk_fault, wait, write_file,
}
import ./hub {
  Timing, boot, break_settings, current, launched_numbers, launches, long_probation, outcomes,
  records_hold, saved, set_outage, shut_down, standings, submit, trust, with_hub, withdraw,
  write_records,
}

with scenarios

test "a trial that can't be counted isn't launched, and the trusted version runs meanwhile" {
  with_hub(() => {
    trust(["good"])
    submit("better")
    set_disk_fault(:full)
    wrapper = boot(long_probation)
    wait(100s)
    expect launches(wrapper) == ["1: good"] and outcomes(2).is_empty()
    set_disk_fault(:ok)
    wait(45s)
    expect launches(wrapper) == ["1: good", "2: better"] and outcomes(2) == [:passed]
  })
}

test "a disk that fills during a trial delays the verdict, but not the fallback" {
  with_hub(() => {
    trust(["good"])
    submit("late crash")
    wrapper = boot(long_probation)
    wait(5s)
    set_disk_fault(:full)
    wait(5s)
    expect launches(wrapper) == ["2: late crash", "1: good"]
    wait(1m)
    expect outcomes(2) == [:unfinished]
    set_disk_fault(:ok)
    if each(true, false) { wait(35s) } else { shut_down(wrapper) }
    expect outcomes(2) == [:rejected(:exited(1))] and launches(wrapper).size == 2
  })
}

test "a promotion that's saved late takes effect then" {
  with_hub(() => {
    trust(["good"])
    submit("better")
    wrapper = boot(long_probation)
    wait(5s)
    set_disk_fault(:full)
    wait(10.5s)
    set_outage(true)
    wait(1s)
    set_outage(false)
    wait(10s)
    expect launches(wrapper) == ["2: better", "1: good"]
    set_disk_fault(:ok)
    wait(30s)
    expect launches(wrapper) == ["2: better", "1: good", "2: better"] and outcomes(2) == [:passed]
  })
}

test "a slow disk doesn't make a healthy service look silent" {
  with_hub(() => {
    submit("good")
    wrapper = boot(long_probation)
    wait(5s)
    set_disk_fault(:slow(4s))
    wait(1m)
    expect launches(wrapper) == ["1: good"] and outcomes(1) == [:passed]
  })
}

test "a history that's damaged under a running wrapper doesn't stop the service" {
  with_hub(() => {
    trust(["good"])
    submit("late crash")
    wrapper = boot(long_probation)
    wait(5s)
    write_records("garbage")
    wait(1m)
    expect launches(wrapper) == ["2: late crash", "1: good"]
    expect records_hold("garbage")
  })
}

test "trusted settings that can't be restored on the disk are served from memory" {
  with_hub(() => {
    trust(["good"])
    write_file("hub/working-copies/1/hub.conf", "crash")
    main_host().edit_disk(disk => disk.denied = ["hub/working-copies/1/hub.conf"])
    wrapper = boot(long_probation)
    wait(5s)
    expect launches(wrapper) == ["1: good"] and wrapper.stderr().contains("/dev/shm/probation-")
    shut_down(wrapper)
    expect not main_host().edit_disk(disk => disk.files.any((path, _) => path.contains("/shm/")))
  })
}

// Boots the hub and lets it run, under each fault in turn between these two times. A whole run has
// too many faults for one simulation to try them all.
fn boot_with_faults(
  from: Duration,
  until: Duration,
  length: Duration,
  timing: Timing,
) -> HostProcess {
  early = if from > 0s { some(boot(timing)) } else { none }
  wait(from)
  wrapper = simulate(() => {
    started = early else boot(timing)
    wait(until - from)
    started
  })

  wait(length - until)
  wrapper
}

// Every launch had the settings that were submitted, and every trial of version 2 is on the disk.
fn check_launches(launched: [Text], settings: Str) {
  expect launched.all(launch => launch == "1: good" or launch == "2: {settings}")
  if saved().current()?.number == 1 {
    expect launched.count(launch => launch != "1: good") <= outcomes(2).size
  }
}

// Tries a version that fails after 9 s, for long enough to reject it.
fn try_bad_version(from: Duration, until: Duration) {
  with_hub(() => {
    trust(["good"])
    submit("late crash", "--trials 2")
    first = boot_with_faults(from, until, 22s, long_probation)
    power_loss()
    before = launches(first)
    check_launches(before, "late crash")

    wrapper = boot(long_probation)
    wait(45s)
    check_launches(before + launches(wrapper), "late crash")
    expect outcomes(2).size <= 2 and launches(wrapper).last() == "1: good"
    expect saved().current()?.settings.contents == "good".bytes
  })
}

test "whatever fails as a bad version starts, the hub ends up on the good one" {
  set_time_limit(120s)
  try_bad_version(0s, 4s)
}

test "whatever fails in a bad version's trial, the hub ends up on the good one" {
  set_time_limit(120s)
  try_bad_version(4s, 11s)
}

test "whatever fails as a bad version is judged, the hub ends up on the good one" {
  set_time_limit(120s)
  try_bad_version(11s, 17s)
}

test "whatever fails in a bad version's rejection, the hub ends up on the good one" {
  set_time_limit(120s)
  try_bad_version(17s, 22s)
}

fn promote_good_version(from: Duration, until: Duration) {
  with_hub(() => {
    trust(["good"])
    submit("better")
    first = boot_with_faults(from, until, 13s, long_probation)
    power_loss()
    check_launches(launches(first), "better")

    wrapper = boot(long_probation)
    wait(30s)
    trusted = saved().current() else panic("the trusted version is gone")
    expect launches(wrapper).last() == "{trusted.number}: {trusted.settings.contents.utf8_lossy()}"

    // It's only rejected if a fault made the controller itself fail.
    expect trusted.number == 2
      or outcomes(2) is [:rejected(:exited(4) | :killed(_) | :went_silent | :never_ready)]
  })
}

test "whatever fails as a good version starts, a trusted version is left to run" {
  set_time_limit(120s)
  promote_good_version(0s, 5s)
}

test "whatever fails during a promotion, a trusted version is left to run" {
  set_time_limit(120s)
  promote_good_version(5s, 13s)
}

// Version 2 fails at 0, 1, 3 and 10 seconds, and is demoted at 17.
fn demote_bad_version(from: Duration, until: Duration) {
  with_hub(() => {
    trust(["a", "b"])
    break_settings("b")
    first = boot_with_faults(from, until, 19s, Timing {})
    power_loss()
    was_demoted = standings()[1] == "demoted"
    break_settings("b")

    wrapper = boot()
    wait(20s)
    expect (launches(first) + launches(wrapper)).all(launch => launch is "1: a" | "2: b")
    expect launches(wrapper).last() == "1: a" and launches(wrapper).has("2: b") != was_demoted
    expect standings() == ["trusted, and the one to fall back on", "demoted"]
  })
}

test "whatever fails as a comparison begins, the hub ends up on the reserve" {
  set_time_limit(120s)
  demote_bad_version(2.5s, 3.5s)
}

test "whatever fails as a comparison changes sides, the hub ends up on the reserve" {
  set_time_limit(120s)
  demote_bad_version(9.5s, 11.5s)
}

test "whatever fails during a demotion, the hub ends up on the reserve" {
  set_time_limit(120s)
  demote_bad_version(16.5s, 18.5s)
}

// The command has succeeded, so the faults fall on the wrapper as it acts on that.
test "whatever fails as a withdrawn version is stopped, it's never launched again" {
  set_time_limit(120s)
  with_hub(() => {
    trust(["a", "b"])
    first = boot()
    wait(1.5s)
    withdraw(2)
    simulate(() => wait(1s))
    power_loss()

    wrapper = boot()
    wait(10s)
    expect launches(first)[1..].all(launch => launch == "1: a") and launches(wrapper) == ["1: a"]
    expect standings() == [current, "withdrawn"]
  })
}

test "withdrawals that race with each other and a promotion leave one trusted version running" {
  set_time_limit(120s)
  with_hub(() => {
    trust(["a", "b"])
    submit("c")
    wrapper = boot()
    wait(each(6.9s, 7.01s, 7.02s, 7.1s))  // Version 3 passes just after 7 s.
    results =
      simulate(only: [], () => tasks.map([1, 2, 3], number => run_command("hub withdraw {number}")))
    wait(20s)
    left = results.find_where(result => result.exit_code == 1) else panic("one has to be refused")
    for at, standing in standings() {
      expect (standing, results[at].exit_code)
        == if at == left { (current, 1) } else { ("withdrawn", 0) }
    }

    expect launched_numbers(wrapper).last() == left + 1
  })
}

test "submissions that race with a demotion's save lose nothing, and don't undo it" {
  set_time_limit(120s)
  with_hub(() => {
    trust(["a", "b"])
    break_settings("b")
    write_file("a.toml", "crash")
    write_file("b.toml", "hang")
    set_disk_fault(:full)
    wrapper = boot()
    wait(20s)
    set_disk_fault(:ok)
    wait(each(0s, 27s, 27.1s, 27.15s))  // The wrapper tries the disk again just after 47.1 s.
    results =
      simulate(only: [], () => tasks.map(["a", "b"], name => run_command("hub submit {name}.toml")))
    wait(1m)
    expect results.all(result => result.exit_code == 0) and saved().entries.size == 4
    expect standings()[1] == "demoted" and launches(wrapper).last() == "1: a"
    expect not launches(wrapper)[6..].has("2: b")
  })
}

test "submissions that race with a promotion lose nothing, and promote nothing untried" {
  set_time_limit(120s)
  with_hub(() => {
    submit("good")
    write_file("a.toml", "crash")
    write_file("b.toml", "hang")
    _ = boot(long_probation)
    wait(each(9.9s, 10s, 10.05s, 11s))
    results =
      simulate(only: [], () => tasks.map(["a", "b"], name => run_command("hub submit {name}.toml")))
    wait(20s)
    expect results.all(result => result.exit_code == 0) and saved().entries.size == 3
    expect saved().entries[1..].all(entry => entry.standing() is not :trusted)
    if saved().current() is some(trusted) { expect trusted.settings.contents == "good".bytes }
  })
}

test "the trusted version starts on a disk that can't be written at all" {
  with_hub(() => {
    trust(["good"])
    submit("better")
    set_disk_fault(each(scenarios.DiskFault.full, :error))
    wrapper = boot(long_probation)
    wait(20s)
    expect launches(wrapper) == ["1: good"]
  })
}

test "an earlier launch that never dies only holds up the trusted version for a while" {
  with_hub(() => {
    trust(["good"])
    _lock = io.lock("hub/service.lock", 0s)
    wrapper = boot(long_probation)
    wait(9s)
    expect launches(wrapper).is_empty()
    wait(2s)
    expect launches(wrapper) == ["1: good"]
  })
}

test "the trusted version starts though its lock can't be opened" {
  with_hub(() => {
    trust(["good"])
    main_host().edit_disk(disk => disk.denied = ["hub/service.lock"])
    wrapper = boot(long_probation)
    wait(1s)
    expect launches(wrapper) == ["1: good"]
  })
}
