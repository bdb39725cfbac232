import server/scenarios { run_command }
import ./controller

data Options { program: cli.Setting }

Options is cli.Cli { program as "PROGRAM" }

fn watch_once() -> u8 {
  watch_for(12s, health.Limits { startup: 5s, watchdog: 3s, probation: 10s })
}

// Launches the controller, and prints its condition after this long.
fn watch_for(time: Duration, limits: health.Limits) -> u8 {
  options = cli.read<Options>("test") catch e { return cli.report(e) }
  program = Program {
    name: options.program,
    arguments: ["--config=\{settings}"],
    limits,
    grace: 1s,
  }

  var service = Service.start(program, Takeover {}, 7, "hub.toml", :routine) catch _ { return 1 }
  Console.print("{service.watch_for(time)}")
  service.stop(program.grace)
  0
}

table Case    | settings: Str | condition: Str {
  good        | "good"        | "proven"
  crash       | "crash"       | "failed(exited(1))"
  late_crash  | "late crash"  | "failed(exited(1))"
  never_ready | "never ready" | "failed(never_ready)"
  hang        | "hang"        | "failed(went_silent)"
  chatter     | "chatter"     | "failed(went_silent)"
  complain    | "complain"    | `failed(unhealthy("no radio"))`
}

test "each way of behaving is told apart" (case: Case) with scenarios {
  files: [(Str, [u8])] = [("hub.toml", case.settings)]
  scenarios.run(
    watch_once,
    autostart: false,
    files: files,
    other_programs: _ => controller.run(),
    () => {
      expect run_command("lights").stdout == "7: {case.settings}\n{case.condition}\n"
      expect Exec.calls.last() == ["lights", "--config=hub.toml"]
    },
  )
}

fn watch_briefly() -> u8 {
  watch_for(900ms, health.Limits { startup: 1s, watchdog: 200ms, probation: 600ms })
}

// Times are in microseconds.
type BeatPeriod = Int where 100 <= it <= 100_000
type NoisePeriod = Int where 100 <= it <= 3000
type EarlyEnd = Int where 0 <= it <= 450_000

table Noise | message: Str {
  hello     | "hello"
  status    | "STATUS=busy"
  ready     | "READY=1"
}

test "only heartbeats decide, however many messages arrive" (
  beat: BeatPeriod,
  last_beat: EarlyEnd?,
  noise: (Noise, NoisePeriod)?,
) with scenarios {
  set_time_limit(120s)
  var settings = "repeat\n{beat} {last_beat else 1_000_000} WATCHDOG=1"
  if noise is some((kind, period)) { settings.add("\n{period} 1000000 {kind.message}") }
  files: [(Str, [u8])] = [("hub.toml", settings)]
  scenarios.run(
    watch_briefly,
    autostart: false,
    files: files,
    other_programs: _ => controller.run(),
    () => {
      condition = if last_beat is none { "proven" } else { "failed(went_silent)" }
      expect run_command("lights").stdout == "7: {settings}\n{condition}\n"
    },
  )
}
