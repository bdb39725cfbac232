// A simulated process has no memory limit, so these record a small wrapper's by hand. The script
// test/submit_limit.py has real ones.
import tasks
import server/scenarios {
  CommandResult, power_loss, read_file, remove_file, set_disk_fault, wait, write_file,
}
import ./history { Settings }
import ./hub { all_files, boot, launches, saved, trust, try_submit, with_hub }
import ./store { Store }

with scenarios

const files: List<Text> = ["hub/memory.json", "hub/memory.spare.json"]

// Leaves version 1 trusted, and room for settings of 100 bytes.
fn trust_under_small_wrapper() {
  trust(["a"])
  record("hub", 6400)
}

fn submit_size(size: Size) -> CommandResult { try_submit("b".repeat(size)) }

const refusal =
  "probation: \"hub.conf\" is too large: this machine has memory for 100 bytes of settings\n"

test "a file that's too large for the last wrapper is refused, and changes nothing" {
  with_hub(() => {
    trust_under_small_wrapper()
    before = all_files()
    expect submit_size(101) == CommandResult { exit_code: 1, stderr: refusal }
    expect all_files() == before
    expect submit_size(100) == CommandResult { stdout: "version 2 is submitted\n" }
  })
}

test "a submission that races with a smaller wrapper's start is refused, unless it came first" {
  with_hub(() => {
    trust(["a"])
    var submitter = Store.open("hub")
    settings = Settings { name: "hub.conf", contents: List.filled(101, u8(0)) }
    (_, versions) = simulate(
      only: [],
      () => tasks.all(
        () => {
          _ = submitter.submit(settings, 3, false) catch TooLarge(_) {}
        },
        () => {
          record("hub", 6400)
          saved().entries.size
        },
      ),
    )

    expect saved().entries.size == versions
  })
}

test "the service starts though the disk won't take its wrapper's memory, which is saved later" {
  with_hub(() => {
    trust_under_small_wrapper()
    if each(true, false) {
      for file in files { remove_file(file) }  // As an earlier release leaves it.
    }

    set_disk_fault(each(scenarios.DiskFault.full, :error))
    wrapper = boot()
    wait(1s)
    expect launches(wrapper) == ["1: a"]
    set_disk_fault(:ok)
    wait(31s)
    expect read_wrapper_room("hub") == system.no_limit / 64
    expect launches(wrapper) == ["1: a"] and not wrapper.stderr().contains("repaired")
  })
}

test "whatever fails as a wrapper's memory is saved, the limit is the old one or the new" {
  set_time_limit(120s)
  with_hub(() => {
    trust_under_small_wrapper()
    simulate(() => {
      _ = boot()
      wait(0.5s)
    })

    power_loss()
    room = read_wrapper_room("hub")
    expect room == 100 or room == system.no_limit / 64
  })
}

test "with neither record of the memory sound, nothing is accepted until a wrapper has run" {
  with_hub(() => {
    trust(["a"])
    for file in files { write_file(file, "garbage") }
    result = submit_size(1)
    expect result.exit_code == 1 and result.stderr.contains("memory.json and its spare are damaged")
    wrapper = boot()
    wait(1s)
    expect launches(wrapper) == ["1: a"] and read_file(files[0]) == read_file(files[1])
    expect submit_size(1).exit_code == 0
  })
}
