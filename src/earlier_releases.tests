// These tests run the real main on folders that earlier releases saved.
import json
import server/scenarios { read_file, remove_file, wait, write_file }
import ./hub {
  boot, first_launches, launched_numbers, launches, listing, long_probation, records, records_hold,
  saved, set_outage, standings, submit, trust, with_hub, write_records,
}

with scenarios

fn main_record() -> Text { read_file(records[0]) else panic("there's no history") }

// As the first release saved it.
const bare_history = `{"entries":[{"name":"hub.toml","submitted":"2027-01-07T09:00:00.393477Z","allowed_trials":3,"trials":[{"began":"2027-01-07T09:00:01.397707Z","outcome":"passed"}]}],"trusted":{"number":1,"settings":{"name":"hub.toml","contents":"Z29vZA=="}}}`

test "a history from before there were checksums is read, and is given one" {
  with_hub(() => {
    write_file(records[0], bare_history)
    wrapper = boot(long_probation)
    wait(2s)
    expect launches(wrapper) == ["1: good"]
    expect main_record().starts_with(`{"crc32":`) and json.encode(saved()) == bare_history
    expect records_hold(main_record())
  })
}

test "a folder from before there was a spare opens, and gets one at its next run or submission" {
  with_hub(() => {
    trust(["good"])
    before = listing()
    remove_file(records[1])
    expect listing() == before and read_file(records[1]) is none
    if each(true, false) { submit("good") } else { _ = boot(long_probation) }
    wait(1s)
    expect records_hold(main_record()) and listing() == before
  })
}

// As the last release without reserves saved it, once "a" and "b" had passed.
const old_record = `{"crc32":"5a849f26","history":{"entries":[{"name":"hub.conf","submitted":"2027-01-07T13:01:05.259872Z","allowed_trials":3,"trials":[{"began":"2027-01-07T13:01:05.266505Z","outcome":"passed"}]},{"name":"hub.conf","submitted":"2027-01-07T13:01:08.269439Z","allowed_trials":3,"trials":[{"began":"2027-01-07T13:01:08.276504Z","fallback":1,"outcome":"passed"}]}],"trusted":{"number":2,"settings":{"name":"hub.conf","contents":"Yg=="}}}}`

test "a folder from before there were reserves has none, and only a bad record is repaired" {
  with_hub(() => {
    write_records(old_record)
    expect listing().contains("version 1 (hub.conf): trusted, and since replaced")
    remove_file(records[0])
    wrapper = boot()
    wait(1s)
    expect wrapper.stderr().count("has been repaired") == 1 and read_file(records[0]) == old_record
  })
}

test "a folder from before there were reserves isn't compared, until a promotion gives it one" {
  with_hub(() => {
    write_records(old_record)
    set_outage(true)
    wrapper = boot()
    expect first_launches(wrapper, 4) == [2, 2, 2, 2]
    wait(1s)
    set_outage(false)
    wait(1m)
    expect launched_numbers(wrapper) == [2, 2, 2, 2, 2]
    submit("c")
    wait(9s)
    expect standings()[..2] == ["trusted, and since replaced", "trusted, and kept in reserve"]
  })
}
