import io
import server/scenarios { remove_file, run_command, wait, write_file }
import ./hub { boot, trust, with_hub }

with scenarios

fn spoil_one_of_each() {
  for name in ["history.json", "memory.json", "working-copies/1/hub.conf"] {
    write_file("hub/{name}", "garbage")
  }

  io.remove("hub/history.lock")
  write_file("hub/history.lock", "stray")
  remove_file("hub/service.lock")
  io.make_folders("hub/service.lock")
}

fn repaired(log: Str) -> List<Text> {
  log.lines().filter_map(
    line => line.strip_suffix(" has been repaired")
      .map(name => copy name.trim_prefix("probation: "))
  )
}

test "a submission repairs one of each thing at once, and says so in order" {
  with_hub(() => {
    trust(["a"])
    spoil_one_of_each()
    expect repaired(run_command("hub submit hub.conf").stderr)
      == ["version 1's working copy", "history.lock", "memory.json", "service.lock", "history.json"]
  })
}

test "a running wrapper repairs one of each thing at once, and says so in order" {
  with_hub(() => {
    trust(["a"])
    wrapper = boot()
    wait(1.5s)
    spoil_one_of_each()
    wait(4s)
    expect repaired(wrapper.stderr())
      == ["history.lock", "history.json", "memory.json", "service.lock", "version 1's working copy"]
  })
}
