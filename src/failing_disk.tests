// These tests run the real main on a disk that's full, slow or read-only for a while. Its files
// are all sound.
import server/scenarios { set_disk_fault, wait }
import ./hub {
  boot, launches, long_probation, outcomes, set_outage, shut_down, submit, trust, with_hub,
}

with scenarios

test "a trial that can't be counted isn't launched, and the trusted version runs meanwhile" {
  with_hub(() => {
    trust(["good"])
    submit("better")
    set_disk_fault(:full)
    wrapper = boot(long_probation)
    wait(100s)
    expect launches(wrapper) == ["1: good"] and outcomes(2).is_empty()
    set_disk_fault(:ok)
    wait(45s)
    expect launches(wrapper) == ["1: good", "2: better"] and outcomes(2) == [:passed]
  })
}

test "a disk that fills during a trial delays the verdict, but not the fallback" {
  with_hub(() => {
    trust(["good"])
    submit("late crash")
    wrapper = boot(long_probation)
    wait(5s)
    set_disk_fault(:full)
    wait(5s)
    expect launches(wrapper) == ["2: late crash", "1: good"]
    wait(1m)
    expect outcomes(2) == [:unfinished]
    set_disk_fault(:ok)
    if each(true, false) { wait(35s) } else { shut_down(wrapper) }
    expect outcomes(2) == [:rejected(:exited(1))] and launches(wrapper).size == 2
  })
}

test "a promotion that's saved late takes effect then" {
  with_hub(() => {
    trust(["good"])
    submit("better")
    wrapper = boot(long_probation)
    wait(5s)
    set_disk_fault(:full)
    wait(10.5s)
    set_outage(true)
    wait(1s)
    set_outage(false)
    wait(10s)
    expect launches(wrapper) == ["2: better", "1: good"]
    set_disk_fault(:ok)
    wait(30s)
    expect launches(wrapper) == ["2: better", "1: good", "2: better"] and outcomes(2) == [:passed]
  })
}

test "a slow disk doesn't make a healthy service look silent" {
  with_hub(() => {
    submit("good")
    wrapper = boot(long_probation)
    wait(5s)
    set_disk_fault(:slow(4s))
    wait(1m)
    expect launches(wrapper) == ["1: good"] and outcomes(1) == [:passed]
  })
}

test "the trusted version starts on a disk that can't be written at all" {
  with_hub(() => {
    trust(["good"])
    submit("better")
    set_disk_fault(each(scenarios.DiskFault.full, :error))
    wrapper = boot(long_probation)
    wait(20s)
    expect launches(wrapper) == ["1: good"]
  })
}
