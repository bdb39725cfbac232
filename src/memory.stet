// How much memory the last wrapper had, which limits what can be submitted.
//
// It has two records, as the history does. It isn't part of the history, since saving that takes
// far more memory and room than starting the service does, and older releases would refuse it.
import json { Json }
import runtime
import system
import ./checksum
import ./log
import ./record_files
import ./records { Record, Records }
import ./turn { Turn }

// With the current version, both reserves and a candidate, the wrapper needs about 32 times a
// version's size in memory. If it ran out before it had counted a trial, it would do so again at
// every boot.
const memory_per_byte = 64

// This process's memory, in bytes.
pub fn own() -> Int { runtime.read(:memory_limit) else system.no_limit }

// The size of the largest settings that there's room for.
pub fn room_in(memory: Int) -> Int { memory / memory_per_byte }

pub data TooLarge { max_bytes: Int }

pub TooLarge is Shown {
  fn text(self) -> LogLine {
    "too large: this machine has memory for {@max_bytes} bytes of settings"
  }
}

// Each change has a higher serial number, so an older copy of a record is never believed.
pub data Note { serial: Int, bytes: Int }

pub Note is Json { is_saved = true }

pub data Unknown {}

pub Unknown is Shown {
  fn text(self) -> LogLine {
    "memory.json and its spare are damaged, so nothing can be submitted until `run` repairs them"
  }
}

fn encode(note: Note) -> List<u8> { checksum.wrap(json.encode(note)) }

fn decode(record: Record) -> Note? {
  :bytes(saved) = record else return none
  if checksum.is_missing_from(saved) { return none }
  json.decode_saved<Note>(try checksum.unwrap(saved)) catch _ { return none }
}

// Returns none if neither record is sound.
pub fn newest(saved: Records) -> Note? {
  main = decode(saved.main) else return decode(saved.spare)
  spare = decode(saved.spare) else return main

  // A save that's cut short and then damaged can leave its serial number to be used again.
  if (spare.serial, main.bytes) > (main.serial, spare.bytes) { spare } else { main }
}

// The largest settings that the last wrapper has room for, or none if no wrapper has said.
pub fn wrapper_room(saved: Records) -> Int? {
  if saved.are_missing() { return none }
  note = newest(saved) else fail Unknown {}
  room_in(note.bytes)
}

pub fn read_wrapper_room(folder: Path) -> Int? { wrapper_room(record_files.read(folder, :memory)) }

// Saves a wrapper's memory if it has changed, and repairs a bad record.
pub fn record(folder: Path, bytes: Int) { update(folder, saved => note_for(saved, bytes)) }

// Repairs a bad record from the other, if that's sound.
pub fn mend(folder: Path) { update(folder, saved => newest(saved)) }

// What the records should hold for a wrapper with this much memory.
fn note_for(saved: Records, bytes: Int) -> Note {
  latest = newest(saved) else return Note { serial: 1, bytes }
  if latest.bytes == bytes { latest } else { Note { serial: latest.serial + 1, bytes } }
}

// Makes both records hold the note that `choose` returns for them, if it returns one.
fn update(folder: Path, choose: pure fn(Records) -> Note?) {
  claim before record_files.save(turn, subject, _, _) {
    subject is :memory and turn.folder == folder and Turn.wait_for returned _
  }

  // They're nearly always up to date, and then there's no need to wait for a turn.
  seen = record_files.read(folder, :memory)
  wanted = choose(seen) else return
  if record_files.names_without(:memory, seen, encode(wanted)).is_empty() { return }

  turn = Turn.wait_for(folder)
  saved = record_files.read(folder, :memory)
  note = choose(saved) else return
  record_files.save(turn, :memory, saved, encode(note))
  if saved.are_missing() { return }
  for name in record_files.names_without(:memory, saved, encode(newest(saved) else note)) {
    log.repair(name)
  }
}

proof fn reads_back(note: Note) { claim decode(:bytes(encode(note))) == note }

// Whichever record goes bad, the limit is what it was.
pub proof fn one_bad_record_lifts_no_limit(latest: Note, earlier: Note, bad: Record) {
  require earlier.serial < latest.serial and records.has_gone_bad(bad, encode(earlier))
  claim wrapper_room(Records { main: bad, spare: :bytes(encode(latest)) }) == latest.bytes / 64
  claim wrapper_room(Records { main: :bytes(encode(latest)), spare: bad }) == latest.bytes / 64

  reads_back(earlier)
}
