// These tests run a wrapper through a trial, a comparison or a withdrawal many times over, with a
// kill, a power cut or a failed call at each step in turn.
import server/scenarios { HostProcess, power_loss, wait }
import ./hub {
  Timing, boot, break_settings, current, launches, long_probation, outcomes, saved, standings,
  submit, trust, with_hub, withdraw,
}

with scenarios

// Boots the hub and lets it run, under each fault in turn between these two times. A whole run has
// too many faults for one simulation to try them all.
fn boot_with_faults(
  from: Duration,
  until: Duration,
  length: Duration,
  timing: Timing,
) -> HostProcess {
  early = if from > 0s { some(boot(timing)) } else { none }
  wait(from)
  wrapper = simulate(() => {
    started = early else boot(timing)
    wait(until - from)
    started
  })

  wait(length - until)
  wrapper
}

// Every launch had the settings that were submitted, and every trial of version 2 is on the disk.
fn check_launches(launched: [Text], settings: Str) {
  expect launched.all(launch => launch == "1: good" or launch == "2: {settings}")
  if saved().current()?.number == 1 {
    expect launched.count(launch => launch != "1: good") <= outcomes(2).size
  }
}

// Tries a version that fails after 9 s, for long enough to reject it.
fn try_bad_version(from: Duration, until: Duration) {
  with_hub(() => {
    trust(["good"])
    submit("late crash", "--trials 2")
    first = boot_with_faults(from, until, 22s, long_probation)
    power_loss()
    before = launches(first)
    check_launches(before, "late crash")

    wrapper = boot(long_probation)
    wait(45s)
    check_launches(before + launches(wrapper), "late crash")
    expect outcomes(2).size <= 2 and launches(wrapper).last() == "1: good"
    expect saved().current()?.settings.contents == "good".bytes
  })
}

test "whatever fails as a bad version starts, the hub ends up on the good one" {
  set_time_limit(120s)
  (from, until) = each((0s, 1s), (1s, 4s))
  try_bad_version(from, until)
}

test "whatever fails in a bad version's trial, the hub ends up on the good one" {
  set_time_limit(120s)
  (from, until) = each((4s, 6s), (6s, 8.5s), (8.5s, 11s))
  try_bad_version(from, until)
}

test "whatever fails as a bad version is judged, the hub ends up on the good one" {
  set_time_limit(120s)
  (from, until) = each((11s, 14s), (14s, 17s))
  try_bad_version(from, until)
}

test "whatever fails in a bad version's rejection, the hub ends up on the good one" {
  set_time_limit(120s)
  (from, until) = each((17s, 19.5s), (19.5s, 22s))
  try_bad_version(from, until)
}

fn promote_good_version(from: Duration, until: Duration) {
  with_hub(() => {
    trust(["good"])
    submit("better")
    first = boot_with_faults(from, until, 13s, long_probation)
    power_loss()
    check_launches(launches(first), "better")

    wrapper = boot(long_probation)
    wait(30s)
    trusted = saved().current() else panic("the trusted version is gone")
    expect launches(wrapper).last() == "{trusted.number}: {trusted.settings.contents.utf8_lossy()}"

    // It's only rejected if a fault made the controller itself fail.
    expect trusted.number == 2
      or outcomes(2) is [:rejected(:exited(4) | :killed(_) | :went_silent | :never_ready)]
  })
}

test "whatever fails as a good version starts, a trusted version is left to run" {
  set_time_limit(120s)
  (from, until) = each((0s, 1s), (1s, 5s))
  promote_good_version(from, until)
}

test "whatever fails during a promotion, a trusted version is left to run" {
  set_time_limit(120s)
  (from, until) = each((5s, 9s), (9s, 13s))
  promote_good_version(from, until)
}

// Version 2 fails at 0, 1, 3 and 10 seconds, and is demoted at 17.
fn demote_bad_version(from: Duration, until: Duration) {
  with_hub(() => {
    trust(["a", "b"])
    break_settings("b")
    first = boot_with_faults(from, until, 19s, Timing {})
    power_loss()
    was_demoted = standings()[1] == "demoted"
    break_settings("b")

    wrapper = boot()
    wait(20s)
    expect (launches(first) + launches(wrapper)).all(launch => launch is "1: a" | "2: b")
    expect launches(wrapper).last() == "1: a" and launches(wrapper).has("2: b") != was_demoted
    expect standings() == ["trusted, and the one to fall back on", "demoted"]
  })
}

test "whatever fails as a comparison begins, the hub ends up on the reserve" {
  set_time_limit(120s)
  demote_bad_version(2.5s, 3.5s)
}

test "whatever fails as a comparison changes sides, the hub ends up on the reserve" {
  set_time_limit(120s)
  demote_bad_version(9.5s, 11.5s)
}

test "whatever fails during a demotion, the hub ends up on the reserve" {
  set_time_limit(120s)
  demote_bad_version(16.5s, 18.5s)
}

// The command has succeeded, so the faults fall on the wrapper as it acts on that.
test "whatever fails as a withdrawn version is stopped, it's never launched again" {
  set_time_limit(120s)
  with_hub(() => {
    trust(["a", "b"])
    first = boot()
    wait(1.5s)
    withdraw(2)
    simulate(() => wait(1s))
    power_loss()

    wrapper = boot()
    wait(10s)
    expect launches(first)[1..].all(launch => launch == "1: a") and launches(wrapper) == ["1: a"]
    expect standings() == [current, "withdrawn"]
  })
}
