// The folder that holds a service's history.
import file_details
import io
import tasks
import ./history { Demotion, History, Number, Outcome, Refusal, TrialId }
import ./history_records { encode, read_back }
import ./memory
import ./patrol
import ./records { Record, Records }
import ./strays
import ./working_copy

// What's saved, and the names of its two records.
table Subject | main: Str      | spare: Str {
  history     | "history.json" | "history.spare.json"
  memory      | "memory.json"  | "memory.spare.json"
}

const lock_name = "history.lock"

// How long a change waits for another process's. A save takes far less, even on slow flash.
const turn_wait = 10s

pub type Store {
  pub readonly folder: Path,
  pub readonly history: History = History.new(),  // As it was last read or saved.
  stamps: (io.Stat?, io.Stat?) = (none, none),    // Of the files, at the last reading or save.
  reread_at: MonotonicTime = MonotonicTime.distant_past(),
  needs_mending: Bool = false,
}
  // Whatever happens to the files, nothing that was known is forgotten or rewritten.
  claim every pub method { history.continues(old @history, @history) }

// The service has run here, but the history has gone. Starting a new one would give out the same
// numbers again, and so overwrite the last copy of the trusted settings.
pub data Lost {}

pub Lost is Shown {
  fn text(self) -> LogLine {
    "history.json has gone, though the service has run here: put it back, or move working-copies away to start afresh"
  }
}

// A folder that's new, or doesn't exist yet, has an empty history.
pub fn Store.open(folder: Path) -> Store {
  claim if succeeds and result.history.entries.is_empty() {
    working_copy.any_in(folder) returned false
  }

  // This comes first, since the history is saved before any copy is made.
  has_run = working_copy.any_in(folder)
  var store = Store { folder }
  store.refresh()
  if has_run and store.history.entries.is_empty() { fail Lost {} }
  store
}

fn Store.file(self, name: Str) -> Path { "{@folder}/{name}" }

fn Store.draft_of(self, name: Str) -> Path { @file("{name}.draft") }

fn Store.read_records(self, subject: Subject) -> Records {
  (main, spare) = (@file(subject.main), @file(subject.spare))

  // Two names for one file are only one record.
  is_one_file =
    stamp(main) is some(first) and stamp(spare) is some(second) and first.is_same_file(second)
  Records {
    main: read_record(main),
    spare: if is_one_file { :unreadable(io.error(spare, :link)) } else { read_record(spare) },
  }
}

fn read_record(file: Path) -> Record {
  if stamp(file) is some(found) and found.kind is not :file {
    return :unreadable(io.error(file, :not_file))
  }

  // There's no room to work with a larger history, so a file that has swollen is left unread.
  Record.bytes(io.read(file, memory.own() / 4)) catch e {
    match e.reason {
      :missing => :missing
      :canceled | :busy => fail e  // That says nothing about the file.
      else => :unreadable(e)
    }
  }
}

fn Store.read_stamps(self) -> (io.Stat?, io.Stat?) {
  (stamp(@file(Subject.history.main)), stamp(@file(Subject.history.spare)))
}

fn stamp(file: Path) -> io.Stat? {
  io.stat_no_follow(file) catch _ { none }
}

// Reads the history, if it may have changed or gone bad.
pub fn Store.refresh(edit self) {
  if Clock.monotonic() < @reread_at { @catch_up() } else { @reread() }
}

// Reads the history if it has been saved again. Each save makes new files, so their Stats show
// that. It only tries once for each change, so it's cheap even while the files can't be read.
pub fn Store.catch_up(edit self) {
  if @read_stamps() != @stamps { @reread() }
}

fn Store.reread(edit self) {
  @stamps = @read_stamps()
  @reread_at = MonotonicTime.distant_past()  // If this fails, `refresh` tries again.
  saved = @read_records(:history)
  @history = read_back(saved, @history)
  @reread_at = patrol.next_after_reading(saved.size())
  @needs_mending = needs_mending(saved, @history)
}

fn needs_mending(saved: Records, found: History) -> Bool {
  not saved.are_intact() and not found.entries.is_empty()
}

// Saves the history again if a record of it has gone, is damaged or old, or has no checksum yet.
pub fn Store.mend(edit self) {
  if @needs_mending {
    @change((edit _saved) => {})
  }
}

// Applies a change to the saved history, taking turns with other processes, and repairs a bad
// record. Once it returns, the change survives a power cut, and the loss of either file.
fn Store.change<R: Plain>(edit self, apply: pure fn(edit History) -> R) -> R {
  claim before Store.read_records(_, _) { Store.take_turn returned _ }

  @change_in(@take_turn(), apply)
}

fn Store.change_in<R: Plain>(edit self, _turn: Turn, apply: pure fn(edit History) -> R) -> R {
  claim Store.save.calls.size <= 1 and Store.read_records.calls.size <= 1

  // It starts from the files' bytes, and saves what it has encoded.
  claim before Store.save(_, subject, found, contents) {
    subject is :history
      and last Store.read_records(_, subject) returned found
      and read_back(found) returned _
      and last encode returned contents
  }

  saved = @read_records(:history)
  var latest = read_back(saved, @history)
  repaired = if needs_mending(saved, latest) {
    names_without(:history, saved, encode(latest))
  } else {
    []
  }

  answer = apply(edit latest)
  @save(:history, saved, encode(latest))
  for name in repaired { strays.log_repair(name) }
  @history = latest
  @stamps = @read_stamps()
  @needs_mending = false
  answer
}

// The files that don't hold these bytes.
fn names_without(subject: Subject, saved: Records, contents: [u8]) -> List<Text> {
  var names = List<Text>()
  if not saved.main.holds(contents) { names.push(subject.main) }
  if not saved.spare.holds(contents) { names.push(subject.spare) }
  names
}

// While a process has this, no other saves anything.
type Turn { lock: io.Lock }

// The lock is on an empty folder, since a file that went missing would let a second process in.
fn Store.take_turn(self) -> Turn {
  @mend_lock()
  lock = lock_folder(@file(lock_name)) catch io.Error { reason: :denied, .. } {
    io.remove(@file(lock_name))  // A command that was run by root may have made it.
    lock_folder(@file(lock_name))
  }

  Turn { lock }
}

pub fn Store.mend_lock(self) {
  if strays.restore_folder(@folder, lock_name) { strays.log_repair(lock_name) }
}

// It doesn't make the folders above, which may have been removed on purpose.
fn lock_folder(folder: Path) -> io.Lock {
  file_details.make_folder(folder, 0o700, durable: false) catch io.Error { reason: :exists, .. } {}
  io.lock("{folder}/", turn_wait)
}

// Makes both records hold these bytes. Neither is replaced until both drafts are written, so a full
// disk changes nothing. A power cut leaves each of them whole, though one may be behind.
fn Store.save(self, subject: Subject, saved: Records, contents: [u8]) {
  claim if succeeds {
    (saved.main.holds(contents) or has_replaced(@file(subject.main), contents))
      and (saved.spare.holds(contents) or has_replaced(@file(subject.spare), contents))
  }

  claim before io.rename(_, to, _) {
    Store.write_draft.calls.size == 2 and (to == @file(subject.main) or to == @file(subject.spare))
  }

  @clear_drafts(subject)
  {
    @write_draft(subject.main, saved.main, contents)
    @write_draft(subject.spare, saved.spare, contents)
  } catch e {
    @clear_drafts(subject) catch _ {}  // The next save tries again.
    fail e
  }

  tasks.uncanceled(forever, () => {
    @publish(subject.main, saved.main, contents)
    @publish(subject.spare, saved.spare, contents)
  })
}

// A draft of these bytes was moved into this file's place, durably.
spec fn has_replaced(file: Path, contents: [u8]) -> Bool {
  any io.rename(from, to, is_durable) returned _ {
    to == file
      and is_durable
      and any io.stage(_, drafted, at, _) returned _ { at == from and drafted == contents }
  }
}

fn Store.clear_drafts(self, subject: Subject) {
  for name in [subject.main, subject.spare] { io.remove_tree(@draft_of(name), durable: false) }
}

fn Store.write_draft(self, name: Str, record: Record, contents: [u8]) {
  if record.holds(contents) { return }

  // It may be a folder, a link or another user's file, which a draft can't replace.
  if record is :unreadable(_) { io.remove_tree(@file(name), durable: false) }
  io.stage(@file(name), contents, at: @draft_of(name))
}

fn Store.publish(self, name: Str, record: Record, contents: [u8]) {
  if record.holds(contents) {
    // Whoever wrote it may have been killed before it reached the disk.
    io.sync(@file(name))
    io.sync(@folder)
  } else {
    io.rename(@draft_of(name), @file(name))
  }
}

// The size of the largest settings that the last wrapper has room for, if one has said.
pub fn Store.wrapper_room(self) -> Int? { memory.wrapper_room(@read_records(:memory)) }

// Saves a wrapper's memory if it has changed, and repairs a bad record. With none, it only repairs.
pub fn Store.record_memory(self, bytes: Int?) {
  claim before Store.save(_, subject, _, _) { subject is :memory and Store.take_turn returned _ }

  // It's nearly always up to date, and then there's no need to wait for a turn.
  seen = @read_records(:memory)
  wanted = memory.note_for(seen, bytes) else return
  if names_without(:memory, seen, memory.encode(wanted)).is_empty() { return }

  _turn = @take_turn()
  saved = @read_records(:memory)
  note = memory.note_for(saved, bytes) else return
  @save(:memory, saved, memory.encode(note))
  if saved.are_missing() { return }
  for name in names_without(:memory, saved, memory.encode(memory.newest(saved) else note)) {
    strays.log_repair(name)
  }
}

pub data Submission { number: Number, is_repeat: Bool }

// Adds a version, unless it repeats the newest one and `again` is false. Otherwise an updater that
// sends the same bad file at every boot would win it endless trials.
pub fn Store.submit(
  edit self,
  settings: history.Settings,
  allowed_trials: history.AllowedTrials,
  again: Bool,
) -> Submission {
  // What's saved as the newest version is just what was submitted, though a repeat keeps its name.
  claim if succeeds {
    has_saved(@history)
      and (@history.candidate else @history.trusted) is some(newest)
      and newest.number == result.number
      and newest.settings.contents == settings.contents
      and (result.is_repeat or newest.settings.name == settings.name)
  }

  // Unless it's asked for, only different bytes win more trials, and they always do.
  claim if succeeds {
    last read_back returned found
      and result.is_repeat
        == (not again
          and (found.candidate else found.trusted)?.settings.contents == settings.contents)
      and if result.is_repeat { @history == found } else { result.number == found.entries.size + 1 }
  }

  // Nothing is saved that's over a 64th of the wrapper's memory, as that's recorded in the same
  // turn.
  claim Store.take_turn.calls.size <= 1
  claim before Store.read_records(_, _) { Store.take_turn returned _ }
  claim before Store.save(_, _, _, _) {
    last memory.wrapper_room(noted) returned _
      and Store.read_records(_, :memory) returned noted
      and (noted.are_missing()
        or (memory.newest(noted) is some(note) and settings.contents.size <= note.bytes / 64))
  }

  io.make_folders(@folder)
  now = Clock.now()
  turn = @take_turn()
  if @wrapper_room() is some(max_bytes) and settings.contents.size > max_bytes {
    fail memory.TooLarge { max_bytes }
  }

  @change_in(turn, (edit saved) => {
    if not again and saved.newest_with(settings.contents) is some(number) {
      Submission { number, is_repeat: true }
    } else {
      Submission { number: saved.submit(settings, allowed_trials, now), is_repeat: false }
    }
  })
}

// Returns the new trial once it's on the disk, or none if this version can't have one.
pub fn Store.count_trial(edit self, number: Number) -> TrialId? {
  claim if succeeds { has_saved(@history) }

  // There's a trial just when the history on the disk had one left, and what's saved has used it.
  claim if succeeds {
    last read_back returned found
      and (result is not none)
        == (found.candidate?.number == number and found.entries[number - 1].can_be_tried())
      and if result is some(trial) {
        trials = @history.entries[number - 1].trials
        trial.number == number
          and trial.ordinal == trials.size == found.entries[number - 1].trials.size + 1
          and trials[trials.size - 1].outcome is :unfinished
      } else {
        @history == found
      }
  }

  now = Clock.now()
  @change((edit saved) => if saved.count_trial(number, now) {
    saved.latest_trial(number)
  } else {
    none
  })
}

// An outcome is only ever saved for the trial that it's about.
pub fn Store.record(edit self, trial: TrialId, outcome: Outcome, judge: Number?) {
  claim if succeeds { has_saved(@history) }
  claim if succeeds {
    last read_back returned found
      and @history
        == if found.entry(trial.number)?.trials.size == trial.ordinal {
          recorded(found, trial.number, outcome, judge)
        } else {
          found
        }
  }

  @change((edit saved) => if saved.latest_trial(trial.number) == trial {
    saved.record(trial.number, outcome, judge)
  })
}

fn recorded(take found: History, number: Number, outcome: Outcome, judge: Number?) -> History {
  found.record(number, outcome, judge)
  found
}

pub fn Store.demote(edit self, number: Number, demotion: Demotion) {
  claim if succeeds {
    has_saved(@history)
      and last read_back returned found
      and @history == demoted(found, number, demotion)
  }

  @change((edit saved) => saved.demote(number, demotion))
}

fn demoted(take found: History, number: Number, demotion: Demotion) -> History {
  found.demote(number, demotion)
  found
}

// Returns none once the withdrawal is on the disk, or else why it's refused.
pub fn Store.withdraw(edit self, number: Number) -> Refusal? {
  claim if succeeds and result is none { has_saved(@history) and @history.is_withdrawn(number) }

  // It's refused just when the history calls for that, and nothing else changes.
  claim if succeeds and (old @history).refusal_to_withdraw(number) is some(refusal) {
    result == refusal and Store.save never called
  } else if succeeds {
    last read_back returned found
      and last Clock.now returned time
      and result == found.refusal_to_withdraw(number)
      and @history == withdrawn(found, number, time)
  }

  // Even to take a turn would write to the folder, which may not exist.
  if @history.refusal_to_withdraw(number) is some(refusal) { return refusal }
  now = Clock.now()
  @change((edit saved) => saved.withdraw(number, now))
}

fn withdrawn(take found: History, number: Number, now: Moment) -> History {
  _ = found.withdraw(number, now)
  found
}

// A save succeeded, and this is the history that was last encoded for it.
spec fn has_saved(contents: History) -> Bool {
  Store.save(_, :history) returned _ and last encode(saved) returned _ and saved == contents
}
