// These tests run the real main on a service that ends while some of its messages are unread.
import server/scenarios { start_command, wait }
import ./hub { listing, submit, with_hub }

with scenarios

test "a complaint that's sent just before an exit is the failure" {
  (complaint, outcome) = each(
    ("STOPPING=1", "said it was unhealthy (bad lamp id)"),
    ("WATCHDOG=trigger", "said it was unhealthy (bad lamp id)"),
    ("hello", "exited with code 1"),
  )

  with_hub(() => {
    submit("script\n0 READY=1\n300 STATUS=bad lamp id\n300 {complaint}\n300 exit 1", "--trials 20")
    _ = start_command("hub run --watchdog 2s --probation 6s --retry-after 100ms lights")
    wait(1m)
    expect listing().count(": {outcome}; not judged\n") == 20
  })
}
