// These tests run several commands at once, just as the wrapper saves something.
import tasks
import server/scenarios { run_command, set_disk_fault, wait, write_file }
import ./hub {
  boot, break_settings, current, launched_numbers, launches, long_probation, saved, standings,
  submit, trust, with_hub,
}

with scenarios

test "withdrawals that race with each other and a promotion leave one trusted version running" {
  set_time_limit(120s)
  with_hub(() => {
    trust(["a", "b"])
    submit("c")
    wrapper = boot()
    wait(each(6.9s, 7.01s, 7.02s, 7.1s))  // Version 3 passes just after 7 s.
    results =
      simulate(only: [], () => tasks.map([1, 2, 3], number => run_command("hub withdraw {number}")))
    wait(20s)
    left = results.find_where(result => result.exit_code == 1) else panic("one has to be refused")
    for at, standing in standings() {
      expect (standing, results[at].exit_code)
        == if at == left { (current, 1) } else { ("withdrawn", 0) }
    }

    expect launched_numbers(wrapper).last() == left + 1
  })
}

test "submissions that race with a demotion's save lose nothing, and don't undo it" {
  set_time_limit(120s)
  with_hub(() => {
    trust(["a", "b"])
    break_settings("b")
    write_file("a.toml", "crash")
    write_file("b.toml", "hang")
    set_disk_fault(:full)
    wrapper = boot()
    wait(20s)
    set_disk_fault(:ok)
    wait(each(0s, 27s, 27.1s, 27.15s))  // The wrapper tries the disk again just after 47.1 s.
    results =
      simulate(only: [], () => tasks.map(["a", "b"], name => run_command("hub submit {name}.toml")))
    wait(1m)
    expect results.all(result => result.exit_code == 0) and saved().entries.size == 4
    expect standings()[1] == "demoted" and launches(wrapper).last() == "1: a"
    expect not launches(wrapper)[6..].has("2: b")
  })
}

test "submissions that race with a promotion lose nothing, and promote nothing untried" {
  set_time_limit(120s)
  with_hub(() => {
    submit("good")
    write_file("a.toml", "crash")
    write_file("b.toml", "hang")
    _ = boot(long_probation)
    wait(each(9.9s, 10s, 10.05s, 11s))
    results =
      simulate(only: [], () => tasks.map(["a", "b"], name => run_command("hub submit {name}.toml")))
    wait(20s)
    expect results.all(result => result.exit_code == 0) and saved().entries.size == 3
    expect saved().entries[1..].all(entry => entry.standing() is not :trusted)
    if saved().current() is some(trusted) { expect trusted.settings.contents == "good".bytes }
  })
}
