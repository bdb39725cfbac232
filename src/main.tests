// These tests run the real main on a simulated machine.
import server/scenarios { CommandResult, read_file, run_command, write_file }

with scenarios

fn with_files(scene: fn()) {
  scenarios.run(main, autostart: false, files: [("new/a.toml", "a"), ("b.toml", "b")], scene)
}

test "each submission is a new version, unless it repeats the newest" {
  with_files(() => {
    expect run_command("hub submit new/a.toml")
      == CommandResult { stdout: "version 1 is submitted\n" }
    expect run_command("hub submit new/a.toml").stdout
      == "version 1 already has these settings; --again adds them anyway\n"
    expect run_command("hub submit new/a.toml --again").stdout == "version 2 is submitted\n"
    expect run_command("hub submit b.toml").stdout == "version 3 is submitted\n"
    expect run_command("hub submit new/a.toml").stdout == "version 4 is submitted\n"
  })
}

test "a mistake in a submission adds nothing" {
  with_files(() => {
    expect run_command("hub submit c.toml")
      == CommandResult { exit_code: 1, stderr: "probation: \"c.toml\": no such file or folder\n" }
    expect run_command("hub submit b.toml --trials 0").exit_code == 2
    expect read_file("hub/history.json") is none
  })
}

test "a damaged history is reported, and isn't replaced" {
  // The last one is well formed, but names a trusted version that never passed.
  damaged =
    each("", `{"entries":[`, `{"trusted":{"number":1,"settings":{"name":"a","contents":""}}}`)
  with_files(() => {
    write_file("hub/history.json", damaged)
    result = run_command("hub submit b.toml")
    expect result.exit_code == 1 and result.stderr.contains("history.json is damaged")
    expect read_file("hub/history.json") == damaged
  })
}
