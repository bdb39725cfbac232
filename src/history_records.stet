// Writes the history as a record, and decides what its two records say between them.
import json
import ./checksum
import ./history { History }
import ./records { Record, Records }

// The history can't be read. It's never replaced by an empty one, which would lose the trusted
// settings for good.
pub data Damaged { reason: LogLine }

pub Damaged is Shown {
  fn text(self) -> LogLine {
    "history.json is damaged, so it was left as it is: {@reason}"
  }
}

pub fn encode(contents: History) -> List<u8> { checksum.wrap(json.encode(contents)) }

fn decode(record: Record) -> History {
  claim if succeeds {
    record is :bytes(saved) and checksum.unwrap(saved) is not none
  }

  match record {
    :missing => fail Damaged { reason: "it has gone, and its spare can't be read" }
    :unreadable(e) => fail e
    :bytes(saved) => {
      body = checksum.unwrap(saved) else fail Damaged { reason: "its checksum is wrong or missing" }
      json.decode_saved<History>(body) catch e { fail Damaged { reason: "{e}" } }
    }
  }
}

// What's saved reads back as it was.
pub proof fn reads_back(contents: History) { claim decode(:bytes(encode(contents))) == contents }

// Every change continues the history, so of two sound records, the newer continues the older.
fn newest(saved: Records) -> History {
  if saved.main == saved.spare { return decode(saved.main) }
  spare = decode(saved.spare) catch _ { return decode(saved.main) }
  main = decode(saved.main) catch _ { return spare }

  // One with no checksum may have been altered, so it's only believed for want of a better.
  if saved.main.lacks_checksum() { return spare }
  if saved.spare.lacks_checksum() or main.can_come_from(spare) { return main }
  if spare.can_come_from(main) { return spare }
  fail Damaged { reason: "it contradicts its spare" }
}

// Other processes add to the files, but they're only believed if they still say all that's known.
pub fn read_back(saved: Records, known: History) -> History {
  claim if succeeds { history.continues(known, result) }

  if saved.are_missing() { return known }
  found = newest(saved)
  if not found.can_come_from(known) {
    fail Damaged { reason: "it contradicts what it said earlier" }
  }

  found
}

// Whichever record goes bad, the history reads back as if it hadn't.
pub proof fn one_bad_record_changes_nothing(
  latest: History,
  earlier: History,
  known: History,
  bad: Record,
) {
  require history.continues(known, latest)
  require history.continues(earlier, latest) and not history.continues(latest, earlier)
  require records.has_gone_bad(bad, encode(earlier))
  claim read_back(Records { main: bad, spare: :bytes(encode(latest)) }, known) == latest
  claim read_back(Records { main: :bytes(encode(latest)), spare: bad }, known) == latest

  reads_back(earlier)
}

// Neither of two sound records is believed if they contradict each other.
pub proof fn contradiction_is_refused(main: History, spare: History, known: History) {
  require not history.continues(main, spare) and not history.continues(spare, main)
  claim read_back(Records { main: :bytes(encode(main)), spare: :bytes(encode(spare)) }, known) fails

  reads_back(spare)
}
