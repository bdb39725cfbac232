// A lighting controller for tests to supervise. Its settings file says how it behaves, and it exits
// with code 3 whenever there's a file named outage that's empty, or that lists those settings.
import io
import net
import sockets
import tasks

fn send(message: Str) {
  address = Env.get("NOTIFY_SOCKET") else panic("there's no NOTIFY_SOCKET")
  :ok(socket) = Datagrams.open(:local) else return
  _ = Datagrams.send_path(socket, net.any_named_socket(address), message)
}

// Each line has a time in milliseconds since the launch, and the message to send then, or `exit`
// and a code.
fn follow_script(script: Str) -> u8 {
  launched = Clock.monotonic()
  for line in script.lines() {
    (digits, some(message)) = line.cut(' ') else panic("a line has a time and a message")
    due = launched + Duration.from_ms(digits.to_int() else panic("a time is a number"))
    if due > Clock.monotonic() and tasks.sleep(due - Clock.monotonic()) is not :woke { return 0 }
    if message.strip_prefix("exit ") is some(code) {
      return u8(code.to_int() else panic("a code is a number"))
    }

    send(message)
  }

  _ = tasks.sleep(forever)
  0
}

// A script with a heartbeat every 0.1 s, and then this last step.
pub fn healthy_until(ms: Int, last_step: Str) -> Text {
  var script = "0 READY=1\n"
  for time in 100..ms by 100 { script.add("{time} WATCHDOG=1\n") }
  "{script}{ms} {last_step}"
}

// Each line has a period and an end in microseconds, and a message to repeat until then.
fn keep_sending(script: Str) -> u8 {
  launched = Clock.monotonic()
  send("READY=1")
  _ = tasks.map(script.lines(), line => {
    [period, end, message] = line.words().list() else panic("a line has three words")
    while Clock.monotonic() < launched + micros(end) and tasks.sleep(micros(period)) is :woke {
      send(message)
    }
  })

  _ = tasks.sleep(forever)
  0
}

fn micros(digits: Str) -> Duration { 1us * (digits.to_int() else panic("a time is a number")) }

fn is_in_outage(settings: Str) -> Bool {
  if not io.exists("outage") or settings == "cure" { return false }
  victims = io.read_text("outage")
  victims.is_empty() or victims.words().has(settings)
}

// Each launch uses up one line of the file named plan, which has the settings to behave by.
fn follow_plan() -> u8 {
  plan = io.read_text("plan")
  (line, some(rest)) = plan.cut('\n') else return behave("good")
  io.save("plan", rest)
  behave(line)
}

fn behave(settings: Str) -> u8 {
  if settings.strip_prefix("repeat\n") is some(script) { return keep_sending(script) }
  if settings.strip_prefix("script\n") is some(script) { return follow_script(script) }
  if settings.strip_prefix("until ") is some(time) {
    return follow_script(healthy_until(time.to_int() else panic("a time is a number"), "exit 3"))
  }

  if settings == "stubborn" {
    return sockets.ignore_signals([:term], () => behave("complain"))
  }

  if settings == "crash" { return 1 }
  var seconds = 0
  while not is_in_outage(settings) {
    match (settings, seconds) {
      ("never ready", _) | ("hang", 5..) => {}
      (_, 0) => send("READY=1")
      ("late crash", 9) => return 1
      ("complain", 5) => send("STATUS=no radio\nWATCHDOG=trigger")
      ("chatter", _) => send("STATUS=busy")
      else => send("WATCHDOG=1")
    }

    if tasks.sleep(1s) is not :woke { return 0 }
    seconds += 1
  }

  3
}

pub fn run() -> u8 {
  file = Env.get("PROBATION_SETTINGS") else panic("there's no PROBATION_SETTINGS")
  {
    settings = io.read_text("{file}")
    Console.print("{Env.get("PROBATION_VERSION") else "?"}: {settings}")
    _ = Stdout.flush()
    if settings == "planned" { follow_plan() } else { behave(settings) }
  } catch _ {
    4
  }
}
