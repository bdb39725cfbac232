// These tests run the real main, and remove, alter or replace both records of its history at once,
// so that neither can be repaired from the other.
import codec
import io
import server/scenarios { power_loss, read_file, remove_file, run_command, wait, write_file }
import ./hub {
  all_files, boot, launches, listing, long_probation, outcomes, records, records_hold,
  remove_records, saved, set_outage, submit, trust, with_hub, write_records,
}

with scenarios

const file = "hub/history.json"

fn contents() -> Text { read_file(file) else panic("there's no history") }

// Makes the service exit, and waits until it has had time to start again.
fn crash_service() {
  set_outage(true)
  wait(1s)
  set_outage(false)
  wait(5s)
}

test "a history that's removed under a running wrapper is remembered, and saved again" {
  with_hub(() => {
    trust(["good"])
    before = contents()
    wrapper = boot(long_probation)
    wait(4.5s)
    remove_records()
    crash_service()
    expect launches(wrapper) == ["1: good", "1: good"] and records_hold(before)
  })
}

test "removing the history wins no more trials, and loses no verdict" {
  with_hub(() => {
    trust(["good"])
    submit("late crash")
    wrapper = boot(long_probation)
    for _ in 0..80 {
      wait(0.3s)
      if read_file(file) is not none { remove_records() }
    }

    wait(2s)
    power_loss()
    expect launches(wrapper) == ["2: late crash", "1: good"]
    expect outcomes(2) == [:rejected(:exited(1))] and saved().current()?.number == 1
  })
}

test "a running wrapper doesn't believe an older copy of the history, or replace it" {
  with_hub(() => {
    submit("good")
    untrusted = contents()
    trust(["good"])
    submit("crash")
    untried = contents()
    wrapper = boot(long_probation)
    wait(14.5s)
    older = each(untrusted, untried)
    write_records(older)
    crash_service()
    wait(1m)
    expect launches(wrapper) == ["2: crash", "1: good", "1: good"] and records_hold(older)
  })
}

test "a history that's damaged under a running wrapper doesn't stop the service" {
  with_hub(() => {
    trust(["good"])
    submit("late crash")
    wrapper = boot(long_probation)
    wait(5s)
    write_records("garbage")
    wait(1m)
    expect launches(wrapper) == ["2: late crash", "1: good"]
    expect records_hold("garbage")
  })
}

test "a history that has gone while nothing ran isn't taken for a new one" {
  command = each("hub submit hub.conf", "hub run lights", "hub history")
  with_hub(() => {
    trust(["good"])
    remove_records()
    result = run_command(command)
    expect result.exit_code == 1 and result.stderr.contains("history.json has gone")
    expect read_file(file) is none and read_file("hub/working-copies/1/hub.conf") == "good"
  })
}

test "a folder where the service has run isn't taken for a new one, whichever copies are left" {
  command = each("hub submit hub.conf", "hub run lights", "hub history")
  with_hub(() => {
    for number in 1..=each(1..=4) { trust(["brightness={number}"]) }
    for name in io.list_names("hub") {
      if name != "working-copies" { io.remove_tree("hub/{name}") }
    }

    before = all_files()
    result = run_command(command)
    expect result.exit_code == 1 and result.stderr.contains("history.json has gone")
    expect all_files() == before and io.list_names("hub") == ["working-copies"]
  })
}

// Flips one bit of the trusted settings, which leaves the file well formed.
fn alter_settings() {
  altered = contents().replace(codec.base64("good"), codec.base64("gooe"))
  expect altered != contents()
  write_records(altered)
}

test "trusted settings that were altered in the history are refused, and the working copy is kept" {
  command = each("hub submit hub.conf --again", "hub run lights", "hub history")
  with_hub(() => {
    trust(["good"])
    alter_settings()
    damaged = contents()
    result = run_command(command)
    expect result.exit_code == 1 and result.stdout == "" and result.stderr.contains("is damaged")
    expect records_hold(damaged) and read_file("hub/working-copies/1/hub.conf") == "good"
  })
}

test "a running wrapper keeps to the trusted settings that it knows" {
  with_hub(() => {
    trust(["good"])
    wrapper = boot(long_probation)
    wait(4.5s)
    alter_settings()
    crash_service()
    expect launches(wrapper) == ["1: good", "1: good"]
  })
}

test "with no sound record, or two that contradict each other, commands refuse and change nothing" {
  command = each("hub submit hub.conf --again", "hub run lights", "hub history")
  with_hub(() => {
    submit("other")
    stranger = contents()
    remove_records()
    trust(["good"])
    sound = contents()
    (one, other) = each((sound, some(stranger)), ("", some("garbage")), ("garbage", none))
    at = each(0, 1)
    write_file(records[at], one)
    if other is some(text) {
      write_file(records[1 - at], text)
    } else {
      remove_file(records[1 - at])
    }

    before = all_files()
    result = run_command(command)
    expect result.exit_code == 1 and result.stdout == "" and result.stderr.contains("is damaged")
    expect all_files() == before
  })
}

test "a whole folder that's restored from a backup is believed" {
  with_hub(() => {
    trust(["a"])
    (backup, before) = (all_files(), listing())
    trust(["b"])
    for (path, _) in all_files() { remove_file(path) }
    for (path, bytes) in backup { write_file(path, bytes) }
    wrapper = boot(long_probation)
    wait(1s)
    expect listing() == before and launches(wrapper) == ["1: a"]
  })
}
