const limits = Limits { startup: 5s, watchdog: 4s, probation: 10s }

// Plays one character each second: R is ready, + a heartbeat, ! a complaint and . silence. During
// a z, the wrapper is held up and observes nothing, so what it reads next may have been sent then.
fn play(timeline: Str) -> Monitor {
  launched = Clock.monotonic()
  var monitor = Monitor.new(limits, launched)
  for second, event in timeline.bytes {
    if event == 'z' { continue }
    notice = Notice { is_ready: event == 'R', is_alive: event == '+', is_unhealthy: event == '!' }
    now = launched + 1s * second
    if second == 0 or timeline[second - 1] != 'z' or event == '.' { monitor.catch_up(now) }
    monitor.observe(notice, now)
  }

  monitor
}

fn verdict(timeline: Str) -> Text {
  monitor = play(timeline)
  if monitor.failure is some(failure) { return "{failure}" }
  if monitor.is_proven() { "proven" } else { "waiting" }
}

test "the probation runs from readiness to a heartbeat at its end" {
  expect verdict("....R..+..+..+") == "waiting"
  expect verdict("....R..+..+..++") == "proven"
  expect verdict("R..+..+..+...") == "waiting"
}

test "a service has to be ready in time, and heartbeats don't stand in for that" {
  expect verdict(".....") == "waiting"
  expect verdict(each("......", ".....R", "++++++")) == "never_ready"
}

test "one late heartbeat fails the launch for good" {
  expect verdict("R...+++++++++++++") == "went_silent"
  expect verdict("RRRRR") == "went_silent"
}

test "a proven service can still fail" { expect verdict("R++++++++++....") == "went_silent" }

test "a complaint fails the launch, with the latest status" {
  var monitor = play("R+")
  monitor.observe(Notice { status: "no radio" }, monitor.observed)
  monitor.observe(Notice { is_alive: true, is_unhealthy: true }, monitor.observed)
  expect monitor.failure == :unhealthy("no radio")
}

test "a wrapper that was held up neither blames nor credits the service" {
  // The first heartbeat after the z's may be an old one, so the probation starts with the second.
  expect verdict("R+++zzzzzzzzzz+++++++++++") == "waiting"
  expect verdict("R+++zzzzzzzzzz++++++++++++") == "proven"
}

test "a heartbeat that's read late is taken to be as old as it could be" {
  expect verdict("R++++++++z+") == "waiting"
  expect verdict("R++++++++z++") == "proven"
  expect verdict("R+z+.+++++++") == "waiting"
}

test "a heartbeat that may have been on time restarts the probation, and doesn't fail it" {
  expect verdict("R...z+") == "waiting"
  expect verdict("R...z.") == "went_silent"
}

test "a flood that keeps the inbox full only puts off a failure by half a period" {
  var monitor = play("R")
  deadline = monitor.deadline
  for second in -3..=2 {
    monitor.observe(Notice { status: "busy" }, deadline + 1s * second)
  }

  expect monitor.failure is none
  monitor.observe(Notice { status: "busy" }, deadline + 2001ms)
  expect monitor.failure == :went_silent
}

test "a dead service is excused only once" { expect verdict("R+zzzzz.zzzzz.") == "went_silent" }

table Event | letter: Str {
  quiet     | "."
  ready     | "R"
  beat      | "+"
  beats     | "+..+..+"
  complaint | "!"
}

fn is_broken(timeline: Str) -> Bool {
  gaps = timeline[1..].replace("R", ".")
  gaps.contains("!") or gaps.contains("....") or gaps.contains("...+")
}

test "matches a plain reading of the rules" (events: List<Event>) {
  timeline = "R" + events.map(event => event.letter).join("")
  expect (play(timeline).failure is not none) == is_broken(timeline)

  // What follows the first heartbeat at the probation's end makes no difference.
  end = timeline.bytes.last_items(max(timeline.size - 10, 0)).find('+')
  expect play(timeline).is_proven() == (end is some(at) and not is_broken(timeline[..=10 + at]))
}
