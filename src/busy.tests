// These tests run the real main on a service whose health socket is never quiet.
import server/scenarios { wait }
import ./hub { boot, outcomes, submit, with_hub }

with scenarios

test "a busy service is promoted within 2 s of its probation's end" {
  set_time_limit(120s)
  script = each("500 9000000 WATCHDOG=1", "100000 9000000 WATCHDOG=1\n400 9000000 hello")
  with_hub(() => {
    submit("repeat\n{script}")
    _ = boot()
    wait(5s)
    expect outcomes(1) == [:unfinished]
    wait(3s)
    expect outcomes(1) == [:passed]
  })
}

test "a busy service that stops beating fails, whatever else it sends" {
  set_time_limit(120s)
  with_hub(() => {
    submit("repeat\n500 3000000 WATCHDOG=1\n500 9000000 STATUS=busy")
    _ = boot()
    wait(8s)
    expect outcomes(1) == [:failed(:went_silent)]
  })
}
