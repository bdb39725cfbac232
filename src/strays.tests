// These tests run the real main, with a link, a file or a folder in place of one of its own.
import file_details
import io
import server/scenarios { read_file, run_command, wait, write_file }
import ./hub {
  boot_briskly, first_launches, launches, listing, submit_conf, trust_versions, with_hub,
}

with scenarios

// Withdraws version 2 under a new wrapper, and then submits a third.
fn expect_updates_to_work() {
  wrapper = boot_briskly()
  _ = first_launches(wrapper, 1)
  expect run_command("hub withdraw 2").exit_code == 0
  _ = first_launches(wrapper, 2)
  expect submit_conf("c") == "version 3 is submitted\n"
  wait(3s)
  expect launches(wrapper) == ["2: b", "1: a", "3: c"]
}

test "a record that's a link to the other blocks no update" {
  with_hub(() => {
    trust_versions(2)
    before = listing()
    io.remove("hub/history.spare.json")
    file_details.make_symlink("history.json", "hub/history.spare.json")
    expect listing() == before
    expect_updates_to_work()
    expect io.stat_no_follow("hub/history.spare.json")?.kind == :file
  })
}

test "a plain file in place of a folder blocks no update" {
  name = each("history.lock", "working-copies")
  with_hub(() => {
    trust_versions(2)
    io.remove_tree("hub/{name}")
    write_file("hub/{name}", "stray")
    expect_updates_to_work()
  })
}

test "a link in place of a version's folder blocks no update, and isn't followed" {
  with_hub(() => {
    trust_versions(2)
    write_file("outside/hub.conf", "other")
    io.remove_tree("hub/working-copies/2")
    file_details.make_symlink("/here/outside", "hub/working-copies/2")
    expect_updates_to_work()
    expect io.list_names("outside") == ["hub.conf"] and read_file("outside/hub.conf") == "other"
  })
}
