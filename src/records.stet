// The history and the wrapper's memory are each saved twice, so that either record can go bad. This
// is what was found in such a pair. history_records.stet and memory.stet decide what it says.
import io
import ./checksum

// What was found in one of the two files.
pub type Record = missing | unreadable(io.Error) | bytes(List<u8>)
pub data Records { main: Record, spare: Record }

pub fn Record.holds(self, contents: [u8]) -> Bool { self is :bytes(saved) and saved == contents }

pub fn Record.lacks_checksum(self) -> Bool {
  self is :bytes(saved) and checksum.is_missing_from(saved)
}

fn Record.size(self) -> Size {
  if self is :bytes(saved) { saved.size } else { 0 }
}

pub fn Records.size(self) -> Int { @main.size() + @spare.size() }

pub fn Records.are_missing(self) -> Bool { @main is :missing and @spare is :missing }

// Whether they're as a save leaves them, given that they can be read back.
pub fn Records.are_intact(self) -> Bool {
  @main is :bytes(_) and @main == @spare and not @main.lacks_checksum()
}

// The ways in which a record goes bad. `earlier` is what any earlier save left in it.
pub spec fn has_gone_bad(record: Record, earlier: List<u8>) -> Bool {
  match record {
    :missing | :unreadable(_) => true
    :bytes(saved) =>
      checksum.unwrap(saved) is none or checksum.is_missing_from(saved) or saved == earlier
  }
}
