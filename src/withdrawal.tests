// These tests run the real main on a hub whose owner withdraws versions.
import io
import server/scenarios {
  CommandResult, check_all_or_nothing, check_concurrent, power_loss, remove_file, run_command,
  set_disk_fault, wait, write_file,
}
import ./hub {
  Timing, all_files, boot, break_settings, current, first_launches, launched_numbers, launches,
  listing, listing_without_times, records, reserve, set_outage, shut_down, standings, submit, trust,
  try_submit, with_hub, withdraw,
}

with scenarios

test "a withdrawn version gives way to its reserve for good, and its bytes are still a repeat" {
  with_hub(() => {
    trust(["a", "b"])
    first = boot()
    wait(10s)
    withdraw(2)
    wait(1.1s)
    expect launches(first) == ["2: b", "1: a"]
    power_loss()
    second = boot()
    wait(10s)
    expect listing_without_times() == """
      version 1 (hub.conf): trusted, and the one to fall back on
        TIME  submitted
        TIME  trial 1: passed its probation
      version 2 (hub.conf): withdrawn
        TIME  submitted
        TIME  trial 1: passed its probation
        TIME  withdrawn
      """

    before = all_files()
    withdraw(2)
    expect all_files() == before
    expect try_submit("b").stdout
      == "version 2 already has these settings; --again adds them anyway\n"
    expect try_submit("b", "--again").stdout == "version 3 is submitted\n"
    wait(10s)
    expect standings() == [reserve, "withdrawn", current] and launches(second) == ["1: a", "3: b"]
  })
}

test "a trial that's withdrawn has no result, even in its last moments" {
  (settings, time) = each(("b", 1s), ("b", 6.9s), ("complain", 4.9s))
  with_hub(() => {
    trust(["a"])
    submit(settings)
    first = boot()
    wait(time)
    withdraw(2)
    wait(1m)
    power_loss()
    expect launched_numbers(first) == [2, 1] and first_launches(boot(), 1) == [1]
    expect listing_without_times().lines()[3..] == [
      "version 2 (hub.conf): withdrawn",
      "  TIME  submitted",
      "  TIME  trial 1: no result (still running, or cut short)",
      "  TIME  withdrawn",
    ]
  })
}

test "a trial whose judge is withdrawn is left unjudged, even in the judge's last moments" {
  (time, retry_after) = (each(1s, 6.9s), each(15m, 1s))
  with_hub(() => {
    trust(["a", "b"])
    submit("c")
    break_settings("c")
    wrapper = boot(Timing { retry_after })
    wait(time)
    withdraw(2)
    wait(1m)
    expect launched_numbers(wrapper) == [3, 2, 1, 3, 1]
    expect listing_without_times().lines().last_items(2) == [
      "  TIME  trial 1: exited with code 3; not judged",
      "  TIME  trial 2: exited with code 3; rejected, as version 1 then ran well",
    ]
  })
}

test "a version that's withdrawn as it's judged gets no verdict, and holds up no newer one" {
  with_hub(() => {
    trust(["a"])
    submit("crash")
    wrapper = boot()
    wait(1s)
    withdraw(2)
    if each(true, false) {
      wait(1m)
      expect launched_numbers(wrapper) == [2, 1]
    } else {
      submit("c")
      wait(1.5s)
      expect launched_numbers(wrapper) == [2, 1, 3]
    }

    expect listing().contains("trial 1: exited with code 1; not judged")
  })
}

test "an older trial doesn't run on if a newer version is withdrawn before its own" {
  with_hub(() => {
    trust(["a"])
    submit("b")
    wrapper = boot()
    wait(1.5s)
    submit("c")
    withdraw(3)
    wait(1m)
    expect launched_numbers(wrapper) == [2, 1]
    expect standings() == [current, "unproven, and since replaced", "withdrawn"]
  })
}

test "with nothing trusted, a withdrawn trial is stopped, and nothing runs until the next version" {
  with_hub(() => {
    submit("a")
    wrapper = boot()
    wait(1s)
    withdraw(1)
    wait(3s)
    expect wrapper.stderr().ends_with("version 1 is being stopped, after a withdrawal\n")
    wait(20m)
    submit("b")
    wait(10s)
    expect launched_numbers(wrapper) == [1, 2] and standings() == ["withdrawn", current]
  })
}

test "a withdrawn version is stopped while trials are on hold, or another process has its turn" {
  with_hub(() => {
    trust(["a", "b"])
    submit("c")
    set_disk_fault(:full)
    wrapper = boot()
    wait(each(2.5s, 29.5s))  // The wrapper tries the disk again after 30 s.
    set_disk_fault(:ok)
    withdraw(2)
    _turn = io.lock("hub/history.lock/", 0s)
    wait(1.5s)
    expect launched_numbers(wrapper) == [2, 1]
  })
}

test "a version that's withdrawn while the last launch is being stopped isn't launched" {
  with_hub(() => {
    trust(["a", "b"])
    submit("stubborn")
    wrapper = boot(Timing { watchdog: none, probation: none, grace: 4s })
    wait(0.5s)
    if each(true, false) { submit("d") } else { withdraw(3) }
    wait(2s)
    if standings().size == 4 { withdraw(4) }
    withdraw(2)
    wait(3s)
    expect launched_numbers(wrapper) == [3, 1]
  })
}

test "the current version follows a withdrawn trial at once, though it was in a long pause" {
  with_hub(() => {
    trust(["a"])
    break_settings("a")
    wrapper = boot()
    wait(70s)
    submit("b")
    wait(2s)
    withdraw(2)
    wait(1.1s)
    expect launched_numbers(wrapper).last_items(2) == [2, 1]
  })
}

test "no older version is tried in place of a withdrawn one" {
  with_hub(() => {
    trust(["a"])
    for settings in ["b", "c"] { submit(settings) }
    withdraw(3)
    wrapper = boot()
    wait(1m)
    expect launches(wrapper) == ["1: a"]
    expect standings() == [current, "unproven, and since replaced", "withdrawn"]
    expect listing_without_times().lines().last_items(3)
      == ["version 3 (hub.conf): withdrawn", "  TIME  submitted", "  TIME  withdrawn"]
  })
}

test "a withdrawal that can't be made prints nothing, changes nothing and interrupts nothing" {
  (operand, exit_code) = each(("3", 1), ("9", 1), ("2", 1), ("two", 2), ("0", 2), ("", 2))
  with_hub(() => {
    trust(["a", "b"])
    submit("c")
    break_settings("c")
    wrapper = boot()
    wait(10s)
    expect standings()[2] == "rejected"
    before = all_files()
    if operand == "2" { set_disk_fault(each(scenarios.DiskFault.full, :error)) }
    result = run_command("hub withdraw {operand}")
    expect result.exit_code == exit_code and result.stdout == "" and result.stderr != ""
    wait(1m)
    expect all_files() == before and launched_numbers(wrapper) == [3, 2]
  })
}

test "a refusal says why, and doesn't even repair a record" {
  (number, reason) = each(
    (1, "it's the only trusted version left to start, so another has to pass first"),
    (2, "it has been demoted"),
    (3, "there's no such version"),
  )

  with_hub(() => {
    trust(["a", "b"])
    break_settings("b")
    wrapper = boot()
    wait(20s)
    shut_down(wrapper)
    remove_file(records[0])
    before = all_files()
    stderr = "probation: version {number} can't be withdrawn: {reason}\n"
    expect run_command("hub withdraw {number}") == CommandResult { exit_code: 1, stderr }
    expect all_files() == before
  })
}

test "a withdrawal doesn't make a folder that's missing" {
  with_hub(() => {
    expect run_command("hub withdraw 1").exit_code == 1 and not io.exists("hub")
  })
}

test "withdrawing a version again needs no room on the disk" {
  with_hub(() => {
    trust(["a", "b"])
    withdraw(2)
    before = listing()
    wait(5s)
    set_disk_fault(:full, optional: true)  // It's never met, as nothing is written.
    withdraw(2)
    expect listing() == before
  })
}

test "whatever fails, a withdrawal is all there or not at all" {
  set_time_limit(120s)
  with_hub(() => {
    trust(["a", "b"])
    check_all_or_nothing("hub withdraw 2", reads: ["hub history"])
  })
}

test "a withdrawal and another command act as if one ran after the other" {
  set_time_limit(120s)
  other = each("hub withdraw 1", "hub withdraw 2", "hub submit c.conf", "hub history")
  with_hub(() => {
    trust(["a", "b"])
    write_file("c.conf", "c")
    check_concurrent("hub withdraw 2", other, reads: ["hub history"], busy: ["busy"])
  })
}

test "a trial outlasts the current version's withdrawal, and the history names its real judge" {
  (victims, judgment) = each(
    ("c", "rejected, as version 1 then ran well"),
    ("a c", "judgment postponed, as version 1 then exited with code 3"),
  )

  with_hub(() => {
    trust(["a", "b"])
    submit("c")
    wrapper = boot()
    wait(1s)
    withdraw(2)
    wait(3s)
    expect launched_numbers(wrapper) == [3]
    break_settings(victims)
    wait(10s)
    expect launched_numbers(wrapper)[..2] == [3, 1]
    expect listing().ends_with("trial 1: exited with code 3; {judgment}\n")
  })
}

test "a verdict that's saved after its judge was withdrawn still names that judge" {
  with_hub(() => {
    trust(["a", "b"])
    submit("late crash")
    _ = boot(Timing { probation: 10s })
    wait(5s)
    set_disk_fault(:full)
    wait(20s)
    set_disk_fault(:ok)
    withdraw(2)
    expect standings()[2] == "unproven, with 2 trials left"
    wait(20s)
    expect listing()
      .ends_with("trial 1: exited with code 1; rejected, as version 2 then ran well\n")
  })
}

test "a reserve's withdrawal causes no launch, and it's left out of comparisons" {
  with_hub(() => {
    trust(["a", "b", "c"])
    first = boot()
    wait(10s)
    withdraw(2)
    wait(1m)
    power_loss()
    break_settings("c")
    second = boot()
    wait(1m)
    expect launched_numbers(first) == [3] and launched_numbers(second) == [3, 3, 3, 1, 3, 1]
    expect standings() == [current, "withdrawn", "demoted"]
  })
}

test "a reserve that's withdrawn in its second probation demotes nothing, even at its very end" {
  with_hub(() => {
    trust(["a", "b", "c"])
    break_settings("c")
    wrapper = boot()
    expect first_launches(wrapper, 6) == [3, 3, 3, 2, 3, 2]
    wait(each(1s, 6.7s))
    withdraw(2)
    expect first_launches(wrapper, 12)[6..] == [3, 3, 3, 1, 3, 1]
    expect standings() == [reserve, "withdrawn", current]
    wait(1m)
    expect launches(wrapper).size == 12
    expect listing().ends_with("while version 1 ran well before and after\n")
  })
}

fn digits(numbers: [Int]) -> Text { numbers.map(number => "{number}").join("") }

test "a withdrawal calls a comparison off, but doesn't interrupt the version that's then current" {
  (victims, launched, number, following) = each(
    ("c", 4, 3, ""),
    ("c", 6, 3, ""),
    ("b c", 5, 3, "222121"),
    ("c", 4, 1, "333232"),
    ("c", 6, 1, "333232"),
  )

  with_hub(() => {
    trust(["a", "b", "c"])
    break_settings(victims)
    wrapper = boot()
    _ = first_launches(wrapper, launched)
    wait(1s)
    withdraw(number)
    wait(1m)
    expect digits(launched_numbers(wrapper)[launched..]) == following
    expect wrapper.stderr().count("version 3 is no longer being compared") == 1
  })
}

test "only the withdrawal of a kept version starts the count afresh, and cuts only its own pause" {
  (number, at_once, following) = each((1, 0, "4343"), (2, 0, "444343"), (4, 1, "3"))

  with_hub(() => {
    trust(["a", "b", "c", "d"])
    break_settings("d")
    wrapper = boot()
    wait(1.5s)  // Version 4 has failed twice, and is due again at 3 s.
    withdraw(number)
    wait(1s)
    expect launches(wrapper).size == 2 + at_once
    wait(1m)
    expect digits(launched_numbers(wrapper)[2..]) == following
  })
}

test "an unsaved demotion is dropped if that version, or its only reserve, is withdrawn first" {
  number = each(1, 2)
  with_hub(() => {
    trust(["a", "b"])
    break_settings("b")
    set_disk_fault(:full)
    wrapper = boot()
    wait(20s)
    set_disk_fault(:ok)
    set_outage(false)
    withdraw(number)
    wait(1m)
    expect launched_numbers(wrapper)[5..] == if number == 1 { [1, 2] } else { [1] }
    expect standings()[number - 1] == "withdrawn" and standings().has(current)
    expect wrapper.stderr().contains("version 2 isn't demoted after all")
  })
}
