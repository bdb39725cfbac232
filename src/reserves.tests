// These tests run the real main on a hub that has trusted several versions.
import io
import server/scenarios { remove_file, wait, write_file }
import ./hub { all_files, boot, listing, submit, trust, with_hub }

with scenarios

test "a fourth trusted version drops the oldest, whose working copy goes at the next trial" {
  with_hub(() => {
    trust(["a", "b", "c", "d"])
    expect listing().lines().filter(line => line.starts_with("version")) == [
      "version 1 (hub.conf): trusted, and since replaced",
      "version 2 (hub.conf): trusted, and kept in reserve",
      "version 3 (hub.conf): trusted, and kept in reserve",
      "version 4 (hub.conf): trusted, and the one to fall back on",
    ]

    submit("e")
    _ = boot()
    wait(1s)
    expect io.list_names("hub/working-copies") == ["2", "3", "4", "5"]
  })
}

test "a reserve's working copy is repaired by a submission or a running wrapper" {
  path = "hub/working-copies/{each(1, 2)}/hub.conf"
  with_hub(() => {
    trust(["a", "b", "c"])
    sound = all_files()
    remove_file(path)
    submit("c")
    expect all_files() == sound

    wrapper = boot()
    wait(1s)
    write_file(path, "crash")
    wait(4s)
    expect all_files() == sound and wrapper.stderr().count("working copy has been repaired") == 1
  })
}
