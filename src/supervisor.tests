// These tests run the real main and a fake controller on a simulated machine.
import server/scenarios { power_loss, read_file, remove_file, run_command, wait, write_file }
import ./hub {
  Timing, boot, break_settings, launches, long_probation, outcomes, saved, set_outage, shut_down,
  submit, trust, try_submit, with_hub, withdraw,
}

with scenarios

test "a version is promoted at the end of its probation, with no restart" {
  with_hub(() => {
    submit("good")
    wrapper = boot(long_probation)
    wait(9.5s)
    expect outcomes(1) == [:unfinished] and saved().current() is none
    wait(1m)
    expect outcomes(1) == [:passed] and launches(wrapper) == ["1: good"]
  })
}

test "any failure brings back the newest trusted version" {
  bad = each("crash", "late crash", "never ready", "hang", "chatter", "complain")
  with_hub(() => {
    trust(["good"])
    submit("better")
    first = boot(long_probation)
    wait(12s)
    shut_down(first)

    submit(bad)
    second = boot(long_probation)
    wait(10s)
    expect launches(second) == ["3: {bad}", "2: better"] and outcomes(3) is [:failed(_)]
    expect read_file("hub/working-copies/1/hub.conf") == "good"
  })
}

test "probations that are cut short don't add up, and power cuts use up the trials" {
  with_hub(() => {
    trust(["good"])
    submit("better")
    for expected in ["2: better", "2: better", "2: better", "1: good", "1: good"] {
      wrapper = boot(long_probation)
      wait(8s)
      power_loss()
      expect launches(wrapper) == [expected]
    }

    expect outcomes(2) == [:unfinished, :unfinished, :unfinished]
  })
}

test "a trusted version that fails is restarted, less and less often" {
  with_hub(() => {
    trust(["good"])
    set_outage(true)
    wrapper = boot(long_probation)
    wait(150s)
    expect launches(wrapper).size == 8  // At 0, 1, 3, 7, 15, 31, 63 and 123 seconds.
    set_outage(false)
    wait(3m)
    expect launches(wrapper).size == 9 and saved().current()?.number == 1
  })
}

test "a working copy that was changed or removed is restored" {
  with_hub(() => {
    trust(["good"])
    file = "hub/working-copies/1/hub.conf"
    if each(true, false) { write_file(file, "crash") } else { remove_file(file) }
    wrapper = boot(long_probation)
    wait(5s)
    expect launches(wrapper) == ["1: good"]
  })
}

test "a candidate gets its next trial though a folder has taken its working copy's place" {
  with_hub(() => {
    trust(["good"])
    submit("better")
    first = boot(long_probation)
    wait(5s)
    shut_down(first)
    remove_file("hub/working-copies/2/hub.conf")
    write_file("hub/working-copies/2/hub.conf/lamps", "")
    _ = boot(long_probation)
    wait(12s)
    expect outcomes(2) == [:unfinished, :passed]
  })
}

test "a second wrapper refuses to start, and uses no trial" {
  with_hub(() => {
    submit("good")
    _ = boot(long_probation)
    wait(1s)
    second = boot(long_probation)
    expect second.wait_for_exit(1s) == 1 and second.stderr().contains("already running")
    expect outcomes(1).size == 1
  })
}

test "a version that fails where the trusted one runs well is rejected, and never tried again" {
  with_hub(() => {
    trust(["good"])
    submit("crash")
    first = boot(long_probation)
    wait(9s)
    expect outcomes(2) == [:failed(:exited(1))]
    wait(2m)
    shut_down(first)
    expect outcomes(2) == [:rejected(:exited(1))] and launches(first) == ["2: crash", "1: good"]

    second = boot(long_probation)
    wait(2m)
    expect launches(second) == ["1: good"]
  })
}

test "if the trusted version fails too, the judgment waits until it has recovered" {
  (settings, verdict) = each(("better", history.Outcome.passed), ("hang", :rejected(:went_silent)))
  with_hub(() => {
    trust(["good"])
    submit(settings)
    set_outage(true)
    _ = boot(long_probation)
    wait(5s)
    set_outage(false)
    wait(10s)
    expect outcomes(2) == [:postponed(:exited(3), :exited(3))]
    wait(30s)
    expect outcomes(2) == [:postponed(:exited(3), :exited(3)), verdict]
  })
}

test "a long outage leaves the candidate its last trial" {
  with_hub(() => {
    trust(["good"])
    submit("better")
    set_outage(true)
    _ = boot(long_probation)
    wait(8m)
    expect outcomes(2) is [:postponed(_, _), :postponed(_, _)]
    set_outage(false)
    wait(2m)
    expect outcomes(2) is [_, _, :passed]
  })
}

test "a judge that a power cut interrupts rejects nothing" {
  with_hub(() => {
    trust(["good"])
    submit("late crash")
    _ = boot(long_probation)
    wait(15s)
    power_loss()

    wrapper = boot(long_probation)
    wait(15s)
    expect launches(wrapper) == ["1: good", "2: late crash"]
    expect outcomes(2) == [:failed(:exited(1)), :unfinished]
  })
}

test "a launch that the wrapper couldn't make isn't held against the settings" {
  with_hub(() => {
    trust(["good"])
    submit("better")
    Exec.spawn.answer_next(:not_runnable)
    _ = boot(long_probation)
    wait(30s)
    expect outcomes(2) == [:failed(:cannot_run("it isn't a program")), :passed]
  })
}

test "with nothing to fall back on, the trials are spaced out and end without a verdict" {
  with_hub(() => {
    submit("crash")
    wrapper = boot(long_probation)
    wait(50s)
    expect launches(wrapper).size == 1
    wait(5m)
    expect launches(wrapper).size == 3 and wrapper.exit_code() is none
    expect run_command("hub history").stdout.contains("unproven, with 0 trials left")
  })
}

test "a running wrapper tries each version as it arrives" {
  with_hub(() => {
    wrapper = boot(long_probation)
    for settings in ["good", "crash", "better"] {
      wait(15s)
      submit(settings)
    }

    wait(15s)
    expect launches(wrapper) == ["1: good", "2: crash", "1: good", "3: better"]
    expect saved().entries.map(entry => entry.standing()) == [:trusted, :rejected, :trusted]
  })
}

test "a new version cuts a trial short, but waits for a judge to finish" {
  with_hub(() => {
    trust(["good"])
    submit("better")
    wrapper = boot(long_probation)
    wait(5s)
    submit("crash")
    wait(5s)
    submit("best")
    wait(20s)
    expect launches(wrapper) == ["2: better", "3: crash", "1: good", "4: best"]
    expect [2, 3, 4].flat_map(number => outcomes(number))
      == [:unfinished, :rejected(:exited(1)), :passed]
  })
}

test "a cure is tried while the trusted version is down, and again after bad luck" {
  with_hub(() => {
    trust(["good"])
    set_outage(true)
    _ = boot(long_probation)
    wait(20s)
    Exec.spawn.answer_next(:failed(:busy))
    submit("cure")
    wait(2m)
    expect outcomes(2) is [:failed(:cannot_run(_)), :passed]
  })
}

test "a rejected version gets new trials only when that's asked for" {
  with_hub(() => {
    trust(["good"])
    wrapper = boot(long_probation)
    for options in ["", "", "--again"] {
      submit("crash", options)
      wait(15s)
    }

    expect launches(wrapper).filter(launch => launch != "1: good") == ["2: crash", "3: crash"]
  })
}

test "the pause before a restart is short again once the trusted version has run well" {
  with_hub(() => {
    trust(["good"])
    set_outage(true)
    wrapper = boot(long_probation)
    wait(20s)
    set_outage(false)
    wait(30s)
    expect launches(wrapper).size == 6  // At 0, 1, 3, 7, 15 and 31 seconds.
    set_outage(true)
    wait(3s)
    expect launches(wrapper).size == 7
  })
}

test "a service has all of its time to become ready, and no more" {
  (ready, outcome) = each((4900, history.Outcome.passed), (5100, :failed(:never_ready)))
  beats = List.filled_by(15, second => "{6000 + 1000 * second} WATCHDOG=1\n").join("")
  with_hub(() => {
    submit("script\n{ready} READY=1\n{beats}")
    _ = boot(long_probation)
    wait(19s)
    expect outcomes(1) == [outcome]
  })
}

test "whenever the wrapper is stopped, a failure that it has logged is saved" {
  (grace, stop_time) = (each(2s, 10s, 30s), 500ms + 1s * each(4..17))
  with_hub(() => {
    trust(["good"])
    submit("stubborn")
    wrapper = boot(Timing { watchdog: none, probation: none, grace })
    wait(stop_time)
    shut_down(wrapper)
    has_failed = stop_time > 5s
    expect wrapper.stderr().contains("said it was unhealthy") == has_failed
    expect outcomes(2) == [if has_failed { :failed(:unhealthy("no radio")) } else { :unfinished }]
  })
}

test "the log tells of each trial, verdict and withdrawal" {
  with_hub(() => {
    break_settings("b")
    wrapper = boot()
    wait(1s)
    for settings in ["a", "b", "c"] {
      submit(settings)
      wait(9s)
    }

    withdraw(3)
    wait(3s)
    shut_down(wrapper)
    expect wrapper.stderr() == """
      probation: waiting for a version to be submitted
      probation: version 1 is starting trial 1 of 3
      probation: version 1 has been healthy for a whole probation
      probation: version 1 is trusted, and the one to fall back on
      probation: version 2 is starting trial 1 of 3
      probation: version 2 exited with code 3
      probation: version 2 is unproven, with 2 trials left
      probation: version 1 is starting, as the trusted version
      probation: version 1 has been healthy for a whole probation
      probation: version 2 is rejected
      probation: version 3 is starting trial 1 of 3
      probation: version 3 has been healthy for a whole probation
      probation: version 3 is trusted, and the one to fall back on
      probation: version 3 is being stopped, after a withdrawal
      probation: version 1 is starting, as the trusted version

      """
  })
}

test "an empty file is a version like any other" {
  with_hub(() => {
    expect try_submit("").stdout == "version 1 is submitted\n"
    expect try_submit("").stdout
      == "version 1 already has these settings; --again adds them anyway\n"
    wrapper = boot()
    wait(8s)
    expect launches(wrapper) == ["1: "] and outcomes(1) == [:passed]
    expect read_file("hub/working-copies/1/hub.conf") == ""
  })
}
