// These tests run the real main on a hub that has trusted several versions.
import io
import server/scenarios { read_file, remove_file, wait, write_file }
import ./hub {
  all_files, boot, first_launches, launched_numbers, listing, records, set_outage, standings,
  submit, trust, with_hub, write_records,
}

with scenarios

test "a fourth trusted version drops the oldest, whose working copy goes at the next trial" {
  with_hub(() => {
    trust(["a", "b", "c", "d"])
    expect listing().lines().filter(line => line.starts_with("version")) == [
      "version 1 (hub.conf): trusted, and since replaced",
      "version 2 (hub.conf): trusted, and kept in reserve",
      "version 3 (hub.conf): trusted, and kept in reserve",
      "version 4 (hub.conf): trusted, and the one to fall back on",
    ]

    submit("e")
    _ = boot()
    wait(1s)
    expect io.list_names("hub/working-copies") == ["2", "3", "4", "5"]
  })
}

test "a reserve's working copy is repaired by a submission or a running wrapper" {
  path = "hub/working-copies/{each(1, 2)}/hub.conf"
  with_hub(() => {
    trust(["a", "b", "c"])
    sound = all_files()
    remove_file(path)
    submit("c")
    expect all_files() == sound

    wrapper = boot()
    wait(1s)
    write_file(path, "crash")
    wait(4s)
    expect all_files() == sound and wrapper.stderr().count("working copy has been repaired") == 1
  })
}

// As the last release without reserves saved it, once "a" and "b" had passed.
const old_record = `{"crc32":"5a849f26","history":{"entries":[{"name":"hub.conf","submitted":"2027-01-07T13:01:05.259872Z","allowed_trials":3,"trials":[{"began":"2027-01-07T13:01:05.266505Z","outcome":"passed"}]},{"name":"hub.conf","submitted":"2027-01-07T13:01:08.269439Z","allowed_trials":3,"trials":[{"began":"2027-01-07T13:01:08.276504Z","fallback":1,"outcome":"passed"}]}],"trusted":{"number":2,"settings":{"name":"hub.conf","contents":"Yg=="}}}}`

test "a folder from before there were reserves has none, and only a bad record is repaired" {
  with_hub(() => {
    write_records(old_record)
    expect listing().contains("version 1 (hub.conf): trusted, and since replaced")
    remove_file(records[0])
    wrapper = boot()
    wait(1s)
    expect wrapper.stderr().count("has been repaired") == 1 and read_file(records[0]) == old_record
  })
}

test "a folder from before there were reserves isn't compared, until a promotion gives it one" {
  with_hub(() => {
    write_records(old_record)
    set_outage(true)
    wrapper = boot()
    expect first_launches(wrapper, 4) == [2, 2, 2, 2]
    wait(1s)
    set_outage(false)
    wait(1m)
    expect launched_numbers(wrapper) == [2, 2, 2, 2, 2]
    submit("c")
    wait(9s)
    expect standings()[..2] == ["trusted, and since replaced", "trusted, and kept in reserve"]
  })
}
