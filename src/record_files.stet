// Reads and saves a pair of records in FOLDER.
import io
import tasks
import ./memory
import ./records { Record, Records }
import ./turn { Turn }

// What's saved, and the names of its two records.
pub table Subject | main: Str      | spare: Str {
  history         | "history.json" | "history.spare.json"
  memory          | "memory.json"  | "memory.spare.json"
}

fn file_in(folder: Path, name: Str) -> Path { "{folder}/{name}" }

fn draft_in(folder: Path, name: Str) -> Path { file_in(folder, "{name}.draft") }

pub fn read(folder: Path, subject: Subject) -> Records {
  (main, spare) = (file_in(folder, subject.main), file_in(folder, subject.spare))

  // Two names for one file are only one record.
  is_one_file =
    stamp(main) is some(first) and stamp(spare) is some(second) and first.is_same_file(second)
  Records {
    main: read_record(main),
    spare: if is_one_file { :unreadable(io.error(spare, :link)) } else { read_record(spare) },
  }
}

fn read_record(file: Path) -> Record {
  if stamp(file) is some(found) and found.kind is not :file {
    return :unreadable(io.error(file, :not_file))
  }

  // There's no room to work with a larger record, so a file that has swollen is left unread.
  Record.bytes(io.read(file, memory.own() / 4)) catch e {
    match e.reason {
      :missing => :missing
      :canceled | :busy => fail e  // That says nothing about the file.
      else => :unreadable(e)
    }
  }
}

// Each save makes new files, so it changes these.
pub type Stamps = (io.Stat?, io.Stat?)

pub fn stamps(folder: Path, subject: Subject) -> Stamps {
  (stamp(file_in(folder, subject.main)), stamp(file_in(folder, subject.spare)))
}

fn stamp(file: Path) -> io.Stat? {
  io.stat_no_follow(file) catch _ { none }
}

// The files that don't hold these bytes.
pub fn names_without(subject: Subject, saved: Records, contents: [u8]) -> List<Text> {
  var names = List<Text>()
  if not saved.main.holds(contents) { names.push(subject.main) }
  if not saved.spare.holds(contents) { names.push(subject.spare) }
  names
}

// Makes both records hold these bytes. Neither is replaced until both drafts are written, so a full
// disk changes nothing. A power cut leaves each of them whole, though one may be behind.
pub fn save(turn: Turn, subject: Subject, saved: Records, contents: [u8]) {
  spec main = file_in(turn.folder, subject.main)
  spec spare = file_in(turn.folder, subject.spare)
  claim if succeeds {
    (saved.main.holds(contents) or has_replaced(main, contents))
      and (saved.spare.holds(contents) or has_replaced(spare, contents))
  }

  claim before io.rename(_, to, _) { write_draft.calls.size == 2 and (to == main or to == spare) }

  folder = turn.folder
  clear_drafts(folder, subject)
  {
    write_draft(folder, subject.main, saved.main, contents)
    write_draft(folder, subject.spare, saved.spare, contents)
  } catch e {
    clear_drafts(folder, subject) catch _ {}  // The next save tries again.
    fail e
  }

  tasks.uncanceled(forever, () => {
    publish(folder, subject.main, saved.main, contents)
    publish(folder, subject.spare, saved.spare, contents)
  })
}

// A draft of these bytes was moved into this file's place, durably.
spec fn has_replaced(file: Path, contents: [u8]) -> Bool {
  any io.rename(from, to, is_durable) returned _ {
    to == file
      and is_durable
      and any io.stage(_, drafted, at, _) returned _ { at == from and drafted == contents }
  }
}

fn clear_drafts(folder: Path, subject: Subject) {
  for name in [subject.main, subject.spare] {
    io.remove_tree(draft_in(folder, name), durable: false)
  }
}

fn write_draft(folder: Path, name: Str, record: Record, contents: [u8]) {
  if record.holds(contents) { return }

  // It may be a folder, a link or another user's file, which a draft can't replace.
  if record is :unreadable(_) { io.remove_tree(file_in(folder, name), durable: false) }
  io.stage(file_in(folder, name), contents, at: draft_in(folder, name))
}

fn publish(folder: Path, name: Str, record: Record, contents: [u8]) {
  if record.holds(contents) {
    // Whoever wrote it may have been killed before it reached the disk.
    io.sync(file_in(folder, name))
    io.sync(folder)
  } else {
    io.rename(draft_in(folder, name), file_in(folder, name))
  }
}
