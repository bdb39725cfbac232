import server/scenarios { run_command }
import ./controller

data Options { program: cli.Setting }

Options is cli.Cli { program as "PROGRAM" }

// Launches the controller, and prints its condition 12 seconds later.
fn watch_once() -> u8 {
  options = cli.read<Options>("test") catch e { return cli.report(e) }
  limits = health.Limits { startup: 5s, watchdog: 3s, probation: 10s }
  program = Program {
    name: options.program,
    arguments: ["--config=\{settings}"],
    limits,
    grace: 1s,
  }

  var service = Service.start(program, 7, "hub.toml", :routine) catch _ { return 1 }
  Console.print("{service.watch(12s)}")
  service.stop(program.grace)
  0
}

table Case    | settings: Str | condition: Str {
  good        | "good"        | "proven"
  crash       | "crash"       | "failed(exited(1))"
  late_crash  | "late crash"  | "failed(exited(1))"
  never_ready | "never ready" | "failed(never_ready)"
  hang        | "hang"        | "failed(went_silent)"
  chatter     | "chatter"     | "failed(went_silent)"
  complain    | "complain"    | `failed(unhealthy("no radio"))`
}

test "each way of behaving is told apart" (case: Case) with scenarios {
  files: [(Str, [u8])] = [("hub.toml", case.settings)]
  scenarios.run(
    watch_once,
    autostart: false,
    files: files,
    other_programs: _ => controller.run(),
    () => {
      expect run_command("lights").stdout == "7: {case.settings}\n{case.condition}\n"
      expect Exec.calls.last() == ["lights", "--config=hub.toml"]
    },
  )
}
