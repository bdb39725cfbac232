// These tests run the real main on a service that ends while some of its messages are unread.
import server/scenarios { start_command, wait }
import ./history { Failure }
import ./hub { boot_briskly, listing, outcomes, pause, submit, with_hub }

with scenarios

test "a complaint that's sent just before an exit is the failure" {
  (complaint, outcome) = each(
    ("STOPPING=1", "said it was unhealthy (bad lamp id)"),
    ("WATCHDOG=trigger", "said it was unhealthy (bad lamp id)"),
    ("hello", "exited with code 1"),
  )

  with_hub(() => {
    submit("script\n0 READY=1\n300 STATUS=bad lamp id\n300 {complaint}\n300 exit 1", "--trials 20")
    _ = start_command("hub run --watchdog 2s --probation 6s --retry-after 100ms lights")
    wait(1m)
    expect listing().count(": {outcome}; not judged\n") == 20
  })
}

table Message  | text: Str {
  beat         | "WATCHDOG=1"
  status       | "STATUS=bad lamp id"
  other_status | "STATUS=no radio"
  stopping     | "STOPPING=1"
  trigger      | "WATCHDOG=trigger"
  noise        | "hello"
}

// Each is sent this many milliseconds after the one before.
type Gap = Int where 0 <= it <= 50
type LastWords = List<(Gap, Message)> where it.size <= 8
type Tenths = Int where 0 <= it <= 30

fn failure_after(words: LastWords) -> Failure {
  var status = ""
  for (_, message) in words {
    if message is :stopping | :trigger { return :unhealthy(status) }
    if message.text.strip_prefix("STATUS=") is some(said) { status = said }
  }

  :exited(1)
}

test "however late they're read, a service's last words decide its failure" (
  words: LastWords,
  start: Tenths,
  length: Tenths,
) {
  set_time_limit(120s)
  var script = "script\n0 READY=1\n", time = 1000
  for (gap, message) in words {
    time += gap
    script.add("{time} {message.text}\n")
  }

  with_hub(() => {
    submit("{script}{time} exit 1")
    pause(boot_briskly(), 50ms + 50ms * start, 100ms * length)
    wait(2s)
    expect outcomes(1) == [:failed(failure_after(words))]
  })
}
