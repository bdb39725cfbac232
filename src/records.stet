// The history is saved twice, so that either record of it can go bad. This decides what the two say
// between them.
import io
import json
import ./checksum
import ./history { History }

// What was found in one of the two files.
pub type Record = missing | unreadable(io.Error) | bytes(List<u8>)
pub data Records { main: Record, spare: Record }

// The history can't be read. It's never replaced by an empty one, which would lose the trusted
// settings for good.
pub data Damaged { reason: LogLine }

pub Damaged is Shown {
  fn text(self) -> LogLine {
    "history.json is damaged, so it was left as it is: {@reason}"
  }
}

pub fn encode(contents: History) -> List<u8> { checksum.wrap(json.encode(contents)) }

fn decode(record: Record) -> History {
  claim if succeeds {
    record is :bytes(saved) and checksum.unwrap(saved) is not none
  }

  match record {
    :missing => fail Damaged { reason: "it has gone, and its spare can't be read" }
    :unreadable(e) => fail e
    :bytes(saved) => {
      body = checksum.unwrap(saved) else fail Damaged { reason: "its checksum is wrong or missing" }
      json.decode_saved<History>(body) catch e { fail Damaged { reason: "{e}" } }
    }
  }
}

// What's saved reads back as it was.
pub proof fn reads_back(contents: History) { claim decode(:bytes(encode(contents))) == contents }

pub fn Record.holds(self, contents: [u8]) -> Bool { self is :bytes(saved) and saved == contents }

fn Record.lacks_checksum(self) -> Bool { self is :bytes(saved) and checksum.is_missing_from(saved) }

fn Record.size(self) -> Size {
  if self is :bytes(saved) { saved.size } else { 0 }
}

pub fn Records.size(self) -> Int { @main.size() + @spare.size() }

pub fn Records.are_missing(self) -> Bool { @main is :missing and @spare is :missing }

// Whether they're as a save leaves them, given that they can be read back.
pub fn Records.are_intact(self) -> Bool {
  @main is :bytes(_) and @main == @spare and not @main.lacks_checksum()
}

// Every change continues the history, so of two sound records, the newer continues the older.
fn Records.newest(self) -> History {
  if @main == @spare { return decode(@main) }
  spare = decode(@spare) catch _ { return decode(@main) }
  main = decode(@main) catch _ { return spare }

  // One with no checksum may have been altered, so it's only believed for want of a better.
  if @main.lacks_checksum() { return spare }
  if @spare.lacks_checksum() or main.can_come_from(spare) { return main }
  if spare.can_come_from(main) { return spare }
  fail Damaged { reason: "it contradicts its spare" }
}

// Other processes add to the files, but they're only believed if they still say all that's known.
pub fn read_back(saved: Records, known: History) -> History {
  claim if succeeds { history.continues(known, result) }

  if saved.are_missing() { return known }
  found = saved.newest()
  if not found.can_come_from(known) {
    fail Damaged { reason: "it contradicts what it said earlier" }
  }

  found
}

// The ways in which a record of `latest` goes bad. `earlier` is any history that led up to it.
pub spec fn has_gone_bad(record: Record, earlier: List<u8>) -> Bool {
  match record {
    :missing | :unreadable(_) => true
    :bytes(saved) =>
      checksum.unwrap(saved) is none or checksum.is_missing_from(saved) or saved == earlier
  }
}

// Whichever record goes bad, the history reads back as if it hadn't.
pub proof fn one_bad_record_changes_nothing(
  latest: History,
  earlier: History,
  known: History,
  bad: Record,
) {
  require history.continues(known, latest)
  require history.continues(earlier, latest) and not history.continues(latest, earlier)
  require has_gone_bad(bad, encode(earlier))
  claim read_back(Records { main: bad, spare: :bytes(encode(latest)) }, known) == latest
  claim read_back(Records { main: :bytes(encode(latest)), spare: bad }, known) == latest

  reads_back(earlier)
}

// Neither of two sound records is believed if they contradict each other.
pub proof fn contradiction_is_refused(main: History, spare: History, known: History) {
  require not history.continues(main, spare) and not history.continues(spare, main)
  claim read_back(Records { main: :bytes(encode(main)), spare: :bytes(encode(spare)) }, known) fails

  reads_back(spare)
}
