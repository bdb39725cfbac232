// These tests run the real main on a hub whose trusted versions go bad.
import server/scenarios { HostProcess, power_loss, remove_file, set_disk_fault, wait }
import ./hub {
  Timing, boot, break_settings, current, first_launches, launched_numbers, launches, listing,
  listing_without_times, reserve, saved, set_outage, shut_down, standings, submit, trust,
  try_submit, with_hub,
}

with scenarios

test "a version that fails between two probations of its reserve is demoted for good" {
  with_hub(() => {
    trust(["a", "b"])
    first = boot()
    wait(10s)
    break_settings("b")
    wait(2m)
    expect launched_numbers(first)[1..] == [2, 2, 2, 1, 2, 1]
    expect listing_without_times() == """
      version 1 (hub.conf): trusted, and the one to fall back on
        TIME  submitted
        TIME  trial 1: passed its probation
      version 2 (hub.conf): demoted
        TIME  submitted
        TIME  trial 1: passed its probation
        TIME  demoted: exited with code 3, while version 1 ran well before and after
      """

    power_loss()
    break_settings("b")
    second = boot()
    wait(1s)
    expect try_submit("b").stdout
      == "version 2 already has these settings; --again adds them anyway\n"
    expect try_submit("b", "--again").stdout == "version 3 is submitted\n"
    wait(1m)
    expect launches(second) == ["1: a", "3: b", "1: a"]
  })
}

test "a version that recovers while its reserve runs stays, with nothing held against it" {
  with_hub(() => {
    trust(["a", "b"])
    before = listing()
    break_settings("b")
    wrapper = boot()
    expect first_launches(wrapper, 4) == [2, 2, 2, 1]
    set_outage(false)
    wait(2m)
    expect launched_numbers(wrapper) == [2, 2, 2, 1, 2]
    expect listing() == before and standings() == [reserve, current]
  })
}

test "an outage that the reserves share demotes nothing, and only the comparisons skip a pause" {
  with_hub(() => {
    trust(["a", "b", "c", "d"])
    before = listing()
    set_outage(true)
    wrapper = boot()

    // The current version starts at 0, 1 and 3 seconds, and then at 7, 15, 31 and 63.
    for (pause, count) in [(2.5s, 2), (1s, 5), (3s, 5), (1s, 6), (23s, 7), (1s, 10), (31s, 10)] {
      wait(pause)
      expect launches(wrapper).size == count
    }

    expect first_launches(wrapper, 11) == [4, 4, 4, 3, 2, 4, 4, 4, 3, 2, 4] and listing() == before
  })
}

test "demotions go back one version at a time, and never take the last" {
  with_hub(() => {
    trust(["a", "b", "c"])
    break_settings("b c")
    wrapper = boot()
    expect first_launches(wrapper, 8) == [3, 3, 3, 2, 1, 3, 1, 2]
    expect standings() == [reserve, current, "demoted"]
    wait(2m)
    expect launched_numbers(wrapper)[7..] == [2, 2, 2, 1, 2, 1]
    set_outage(true)
    wait(40s)
    expect launched_numbers(wrapper)[13..] == [1, 1, 1, 1, 1]  // At 1, 3, 7, 15 and 31 seconds.
    expect standings() == [current, "demoted", "demoted"]
  })
}

test "a reserve's second probation that's cut short demotes nothing" {
  with_hub(() => {
    trust(["a", "b"])
    break_settings("b")
    var wrapper = boot(), earlier = 0
    expect first_launches(wrapper, 6) == [2, 2, 2, 1, 2, 1]
    wait(2.5s)
    if each(true, false) {
      set_outage(true)
      wait(1s)
      earlier = 6
    } else {
      power_loss()
      wrapper = boot()
    }

    break_settings("b")
    expect first_launches(wrapper, earlier + 6)[earlier..] == [2, 2, 2, 1, 2, 1]
    expect standings() == [reserve, current]
    wait(8s)
    expect standings() == [current, "demoted"] and launches(wrapper).size == earlier + 6
  })
}

test "a judge's failure counts toward a comparison, and the retry waits for its end" {
  with_hub(() => {
    trust(["a", "b"])
    submit("c")
    break_settings("b c")
    wrapper = boot()
    wait(2m)
    expect launched_numbers(wrapper) == [3, 2, 2, 2, 1, 2, 1, 3, 1]
    expect standings() == [current, "demoted", "rejected"]
    expect listing_without_times().lines().last_items(2) == [
      "  TIME  trial 1: exited with code 3; judgment postponed, as version 2 then exited with code 3",
      "  TIME  trial 2: exited with code 3; rejected, as version 1 then ran well",
    ]
  })
}

test "a new version's first trial calls a comparison off" {
  with_hub(() => {
    trust(["a", "b"])
    break_settings("b")
    wrapper = boot()
    expect first_launches(wrapper, 4) == [2, 2, 2, 1]
    submit("c")
    wait(2m)
    expect launched_numbers(wrapper) == [2, 2, 2, 1, 3]
    expect standings() == [reserve, reserve, current]
  })
}

test "the wrapper's own trouble calls a comparison off, and starts the count afresh" {
  before = each(2, 4)
  with_hub(() => {
    trust(["a", "b"])
    break_settings("b")
    wrapper = boot()
    _ = first_launches(wrapper, before)
    Exec.spawn.answer_next(:not_runnable)
    expect first_launches(wrapper, before + 4)[before..] == [2, 2, 2, 1]
  })
}

test "a reserve that can't be run calls a comparison off, and isn't passed over" {
  with_hub(() => {
    trust(["a", "b", "c"])
    break_settings("c")
    wrapper = boot()
    _ = first_launches(wrapper, 2)
    remove_file("hub/working-copies/2/hub.conf")
    set_disk_fault(:full)  // This covers /dev/shm too.
    expect first_launches(wrapper, 7) == [3, 3, 3, 3, 3, 3, 3]
  })
}

test "a postponed version's time to retry doesn't cut into a comparison, or its handover" {
  with_hub(() => {
    trust(["a", "b", "c"])
    submit("d")
    break_settings("b c d")
    wrapper = boot(Timing { retry_after: 5s })
    expect first_launches(wrapper, 10) == [4, 3, 3, 3, 2, 1, 3, 1, 2, 4]
  })
}

test "the log says why each launch of a comparison is made" {
  with_hub(() => {
    trust(["a", "b"])
    break_settings("b")
    wrapper = boot()
    wait(20s)
    expect wrapper.stderr().lines()[6..].join("\n") == """
      probation: version 1 is starting, as a reserve to compare with version 2, which keeps failing
      probation: version 1 has been healthy for a whole probation
      probation: version 2 is starting, as version 1 ran well, and an outage may just have ended
      probation: version 2 exited with code 3
      probation: version 1 is starting, as version 2 failed again, and is demoted if this one still runs well
      probation: version 1 has been healthy for a whole probation
      probation: version 2 is demoted: exited with code 3, while version 1 ran well before and after
      probation: version 2 has had its demotion saved
      """
  })
}

test "demotions take effect on a full disk, and are saved later with their own times" {
  with_hub(() => {
    trust(["a", "b", "c"])
    break_settings("b c")
    set_disk_fault(:full)
    wrapper = boot()
    wait(1m)
    expect launched_numbers(wrapper) == [3, 3, 3, 2, 1, 3, 1, 2, 2, 2, 1, 2, 1]
    expect standings() == [reserve, reserve, current]
    decided = Clock.now()

    // Its next failure doesn't bring a demoted version back.
    set_outage(true)
    expect first_launches(wrapper, 17)[13..] == [1, 1, 1, 1]
    set_disk_fault(:ok)
    if each(true, false) { wait(31s) } else { shut_down(wrapper) }
    expect standings() == [current, "demoted", "demoted"]
    expect saved().entries[1..].all(entry => entry.demotion is some(it) and it.time < decided)
  })
}

test "a demotion that can't be saved is lost at a power cut or a stop" {
  with_hub(() => {
    trust(["a", "b"])
    break_settings("b")
    set_disk_fault(:full)
    first = boot()
    wait(20s)
    if each(true, false) {
      power_loss()
    } else {
      shut_down(first)
      expect first.stderr().contains("a demotion is lost")
    }

    set_disk_fault(:ok)
    set_outage(false)
    expect first_launches(boot(), 1) == [2] and standings() == [reserve, current]
  })
}

test "a first trial that can't be counted doesn't call a comparison off" {
  with_hub(() => {
    trust(["a", "b"])
    submit("c")
    break_settings("b")
    set_disk_fault(:full)
    wrapper = boot()
    wait(1m)
    set_disk_fault(:ok)
    wait(1m)
    expect launched_numbers(wrapper) == [2, 2, 2, 1, 2, 1, 3]
    expect standings() == [reserve, "demoted", current]
  })
}

// Version 4 passes on a full disk, and then exits, so version 3 is still the current one. The
// wrapper next tries the disk about 37 s after the boot.
fn lose_unsaved_promotion(exit_time: Duration) -> scenarios.HostProcess {
  trust(["a", "b", "c"])
  submit("d")
  wrapper = boot()
  wait(1s)
  set_disk_fault(:full)
  wait(exit_time - 1s)
  break_settings("c d")
  wait(2s)
  break_settings("c")
  set_disk_fault(:ok)
  wait(1m)
  wrapper
}

test "a promotion that's saved late calls off a comparison" {
  with_hub(() => {
    wrapper = lose_unsaved_promotion(28.5s)
    expect launched_numbers(wrapper) == [4, 3, 3, 3, 2, 4]
    expect standings()[1..] == [reserve, reserve, current]
  })
}

test "a promotion that's saved with a demotion drops no reserve" {
  with_hub(() => {
    wrapper = lose_unsaved_promotion(10.5s)
    expect launched_numbers(wrapper) == [4, 3, 3, 3, 2, 3, 2, 4]
    expect standings() == [reserve, reserve, "demoted", current]
  })
}
