// These tests run the real main on a service that ends just after a message, or a probation.
import server/scenarios { HostProcess, wait, write_file }
import ./history { Failure }
import ./hub { Timing, boot, first_launches, listing, outcomes, pause, submit, trust, with_hub }

with scenarios

test "a complaint that's sent just before an exit is the failure" {
  (complaint, outcome) = each(
    ("STOPPING=1", "said it was unhealthy (bad lamp id)"),
    ("WATCHDOG=trigger", "said it was unhealthy (bad lamp id)"),
    ("hello", "exited with code 1"),
  )

  with_hub(() => {
    submit("script\n0 READY=1\n300 STATUS=bad lamp id\n300 {complaint}\n300 exit 1", "--trials 20")
    _ = boot(Timing { retry_after: 100ms })
    wait(1m)
    expect listing().count(": {outcome}; not judged\n") == 20
  })
}

table Message  | text: Str {
  beat         | "WATCHDOG=1"
  status       | "STATUS=bad lamp id"
  other_status | "STATUS=no radio"
  stopping     | "STOPPING=1"
  trigger      | "WATCHDOG=trigger"
  noise        | "hello"
}

// Each is sent this many milliseconds after the one before.
type Gap = Int where 0 <= it <= 50
type LastWords = List<(Gap, Message)> where it.size <= 8
type Tenths = Int where 0 <= it <= 30

fn failure_after(words: LastWords) -> Failure {
  var status = ""
  for (_, message) in words {
    if message is :stopping | :trigger { return :unhealthy(status) }
    if message.text.strip_prefix("STATUS=") is some(said) { status = said }
  }

  :exited(1)
}

test "however late they're read, a service's last words decide its failure" (
  words: LastWords,
  start: Tenths,
  length: Tenths,
) {
  set_time_limit(120s)
  var script = "script\n0 READY=1\n", time = 1000
  for (gap, message) in words {
    time += gap
    script.add("{time} {message.text}\n")
  }

  with_hub(() => {
    submit("{script}{time} exit 1")
    pause(boot(), 50ms + 50ms * start, 100ms * length)
    wait(2s)
    expect outcomes(1) == [:failed(failure_after(words))]
  })
}

test "a trusted version that always exits just after its probation is only restarted" {
  with_hub(() => {
    write_file("plan", "")
    trust(["a", "planned"])
    before = listing()
    write_file("plan", "until 6700\n".repeat(5))
    expect first_launches(boot(), 5) == [2, 2, 2, 2, 2] and listing() == before
  })
}

test "a trial that exits just after its probation has passed, and just before it has failed" {
  (ms, second, line) = each(
    (6700, 2, "trial 1: passed its probation"),
    (5800, 1, "trial 1: exited with code 3; rejected, as version 1 then ran well"),
  )

  with_hub(() => {
    trust(["a"])
    submit("until {ms}")
    expect first_launches(boot(), 2) == [2, second]
    wait(8s)
    expect listing().ends_with("{line}\n")
  })
}

// Times are in milliseconds. The probation is 6,000 of them, and a tenth of the watchdog period
// is 200.
type Delay = Int where 0 <= it <= 1000
type BeatPeriod = Int where 100 <= it <= 1500
type Span = Int where 5500 <= it <= 7300

table Ending | step: Str {
  exit       | "exit 3"
  complaint  | "STOPPING=1"
  silence    | "hello"
}

// Returns whether its trial passes, if it's ready after `delay`, and fails just as its heartbeats
// have spanned `span`.
fn passes(
  delay: Delay,
  period: BeatPeriod,
  span: Span,
  ending: Ending,
  meanwhile: fn(HostProcess),
) -> Bool {
  var script = "script\n{delay} READY=1\n", has_passed = false
  for time in period..span by period { script.add("{delay + time} WATCHDOG=1\n") }
  with_hub(() => {
    submit("{script}{delay + span} WATCHDOG=1\n{delay + span} {ending.step}")
    meanwhile(boot())
    wait(13s)
    expect outcomes(1) is [:passed | :failed(_)]
    has_passed = outcomes(1) == [:passed]
  })

  has_passed
}

test "heartbeats that span the probation and its margin pass, whatever follows" (
  delay: Delay,
  period: BeatPeriod,
  span: Span,
  ending: Ending,
) {
  set_time_limit(120s)
  expect passes(delay, period, max(span, 6200), ending, _ => {})
}

test "a failure before the probation's end counts, however late it's read" (
  delay: Delay,
  period: BeatPeriod,
  early: Gap,
  ending: Ending,
  start: Tenths,
  length: Tenths,
) {
  set_time_limit(120s)
  expect not passes(
    delay,
    period,
    5990 - early,
    ending,
    wrapper => pause(wrapper, 4.5s + 100ms * start, 100ms * length),
  )
}
