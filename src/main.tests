// These tests run the real main on a simulated machine.
import io
import server/scenarios {
  CommandResult, check_all_or_nothing, check_concurrent, read_file, run_command, write_file,
}

with scenarios

fn with_files(scene: fn()) {
  scenarios.run(main, autostart: false, files: [("new/a.toml", "a"), ("b.toml", "b")], scene)
}

test "each submission is a new version, unless it repeats the newest" {
  with_files(() => {
    expect run_command("hub submit new/a.toml")
      == CommandResult { stdout: "version 1 is submitted\n" }
    expect run_command("hub submit new/a.toml").stdout
      == "version 1 already has these settings; --again adds them anyway\n"
    expect run_command("hub submit new/a.toml --again").stdout == "version 2 is submitted\n"
    expect run_command("hub submit b.toml").stdout == "version 3 is submitted\n"
    expect run_command("hub submit new/a.toml").stdout == "version 4 is submitted\n"
  })
}

test "the newest version's bytes are a repeat under a new name" {
  with_files(() => {
    write_file("update-0.conf", "bad")
    write_file("update-1.conf", "bad")
    expect run_command("hub submit update-0.conf").stdout == "version 1 is submitted\n"
    expect run_command("hub submit update-1.conf") == CommandResult {
      stdout: "version 1 already has these settings; --again adds them anyway\n",
    }

    expect run_command("hub submit update-1.conf --again").stdout == "version 2 is submitted\n"
    expect run_command("hub history").stdout.contains("version 2 (update-1.conf)")
  })
}

test "a mistake in a submission adds nothing" {
  with_files(() => {
    expect run_command("hub submit c.toml")
      == CommandResult { exit_code: 1, stderr: "probation: \"c.toml\": no such file or folder\n" }
    expect run_command("hub submit b.toml --trials 0").exit_code == 2
    expect read_file("hub/history.json") is none
  })
}

test "a period of 0s is a mistake in the command line, and makes no folder" {
  option = each("--startup", "--watchdog", "--probation", "--retry-after", "--grace")
  stderr = "probation: {option}: has to be more than 0s (see --help)\n"
  with_files(() => {
    expect run_command("hub run {option} 0s true") == CommandResult { exit_code: 2, stderr }
    expect not io.exists("hub")
  })
}

test "a damaged history is reported, and isn't replaced" {
  // The last two are well formed, but name a trusted version that never passed.
  trusted = `"trusted":{"number":1,"settings":{"name":"a","contents":""}}`
  damaged = each("", `{"entries":[`, "\{{trusted}}", "\{\"entries\":[],{trusted}}")
  with_files(() => {
    write_file("hub/history.json", damaged)
    result = run_command("hub submit b.toml")
    expect result.exit_code == 1 and result.stderr.contains("history.json is damaged")
    expect read_file("hub/history.json") == damaged
  })
}

test "a history that breaks its own rules is refused, by the names of its fields" {
  with_files(() => {
    write_file(
      "hub/history.json",
      `{"entries":[],"trusted":{"number":1,"settings":{"name":"a","contents":""}}}`,
    )
    expect run_command("hub history").stderr.contains(`breaks a rule on "entries" and "trusted"`)
  })
}

test "the history lists what has been submitted" {
  with_files(() => {
    expect run_command("hub history") == CommandResult { stdout: "no version has been submitted\n" }
    _ = run_command("hub submit new/a.toml --trials 2")
    expect run_command("hub history").stdout == """
      version 1 (a.toml): unproven, with 2 trials left
        2027-03-01T09:00:00Z  submitted

      """
  })
}

test "whatever fails, a submission is all there or not at all" {
  with_files(() => {
    _ = run_command("hub submit new/a.toml")
    check_all_or_nothing("hub submit b.toml", reads: ["hub history"])
  })
}

test "two commands at once act as if one ran after the other" {
  other = each("hub submit b.toml", "hub submit new/a.toml", "hub history")
  with_files(() => {
    check_concurrent("hub submit new/a.toml", other, reads: ["hub history"], busy: ["busy"])
  })
}
