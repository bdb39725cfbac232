// These tests run the real main on a simulated machine whose disk and power fail.
import server/scenarios { main_host, power_loss, read_file, set_disk_fault, wait, write_file }
import ./hub {
  boot, launches, outcomes, saved, set_outage, shut_down, submit, trust_first_version, with_hub,
}

with scenarios

test "a trial that can't be counted isn't launched, and the trusted version runs meanwhile" {
  with_hub(() => {
    trust_first_version()
    submit("better")
    set_disk_fault(:full)
    wrapper = boot()
    wait(100s)
    expect launches(wrapper) == ["1: good"] and outcomes(2).is_empty()
    set_disk_fault(:ok)
    wait(45s)
    expect launches(wrapper) == ["1: good", "2: better"] and outcomes(2) == [:passed]
  })
}

test "a disk that fills during a trial delays the verdict, but not the fallback" {
  with_hub(() => {
    trust_first_version()
    submit("late crash")
    wrapper = boot()
    wait(5s)
    set_disk_fault(:full)
    wait(5s)
    expect launches(wrapper) == ["2: late crash", "1: good"]
    wait(1m)
    expect outcomes(2) == [:unfinished]
    set_disk_fault(:ok)
    if each(true, false) { wait(35s) } else { shut_down(wrapper) }
    expect outcomes(2) == [:rejected(:exited(1))] and launches(wrapper).size == 2
  })
}

test "a promotion that's saved late takes effect then" {
  with_hub(() => {
    trust_first_version()
    submit("better")
    wrapper = boot()
    wait(5s)
    set_disk_fault(:full)
    wait(10.5s)
    set_outage(true)
    wait(1s)
    set_outage(false)
    wait(10s)
    expect launches(wrapper) == ["2: better", "1: good"]
    set_disk_fault(:ok)
    wait(30s)
    expect launches(wrapper) == ["2: better", "1: good", "2: better"] and outcomes(2) == [:passed]
  })
}

test "a slow disk doesn't make a healthy service look silent" {
  with_hub(() => {
    submit("good")
    wrapper = boot()
    wait(5s)
    set_disk_fault(:slow(4s))
    wait(1m)
    expect launches(wrapper) == ["1: good"] and outcomes(1) == [:passed]
  })
}

test "a history that's damaged under a running wrapper doesn't stop the service" {
  with_hub(() => {
    trust_first_version()
    submit("late crash")
    wrapper = boot()
    wait(5s)
    write_file("hub/history.json", "garbage")
    wait(1m)
    expect launches(wrapper) == ["2: late crash", "1: good"]
    expect read_file("hub/history.json") == "garbage"
  })
}

test "trusted settings that can't be restored on the disk are served from memory" {
  with_hub(() => {
    trust_first_version()
    write_file("hub/working-copies/1/hub.toml", "crash")
    main_host().edit_disk(disk => disk.denied = ["hub/working-copies/1/hub.toml"])
    wrapper = boot()
    wait(5s)
    expect launches(wrapper) == ["1: good"] and wrapper.stderr().contains("/dev/shm/probation-")
    shut_down(wrapper)
    expect not main_host().edit_disk(disk => disk.files.any((path, _) => path.contains("/shm/")))
  })
}
