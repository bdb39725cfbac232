// The history in FOLDER: reading it, and saving each change to it.
import io
import ./history { Demotion, History, Number, Outcome, Refusal, TrialId }
import ./history_records { encode, read_back }
import ./log
import ./memory
import ./patrol
import ./record_files
import ./records { Records }
import ./turn { Turn }
import ./working_copy

pub type Store {
  pub readonly folder: Path,
  pub readonly history: History = History.new(),  // As it was last read or saved.
  stamps: record_files.Stamps = (none, none),     // At the last reading or save.
  reread_at: MonotonicTime = MonotonicTime.distant_past(),
  needs_mending: Bool = false,
}
  // Whatever happens to the files, nothing that was known is forgotten or rewritten.
  claim every pub method { history.continues(old @history, @history) }

// The service has run here, but the history has gone. Starting a new one would give out the same
// numbers again, and so overwrite the last copy of the trusted settings.
pub data Lost {}

pub Lost is Shown {
  fn text(self) -> LogLine {
    "history.json has gone, though the service has run here: put it back, or move working-copies away to start afresh"
  }
}

// A folder that's new, or doesn't exist yet, has an empty history.
pub fn Store.open(folder: Path) -> Store {
  claim if succeeds and result.history.entries.is_empty() {
    working_copy.any_in(folder) returned false
  }

  // This comes first, since the history is saved before any copy is made.
  has_run = working_copy.any_in(folder)
  var store = Store { folder }
  store.refresh()
  if has_run and store.history.entries.is_empty() { fail Lost {} }
  store
}

// Reads the history, if it may have changed or gone bad.
pub fn Store.refresh(edit self) {
  if Clock.monotonic() < @reread_at { @catch_up() } else { @reread() }
}

// Reads the history if it has been saved again. It only tries once for each change, so it's cheap
// even while the files can't be read.
pub fn Store.catch_up(edit self) {
  if record_files.stamps(@folder, :history) != @stamps { @reread() }
}

fn Store.reread(edit self) {
  @stamps = record_files.stamps(@folder, :history)
  @reread_at = MonotonicTime.distant_past()  // If this fails, `refresh` tries again.
  saved = record_files.read(@folder, :history)
  @history = read_back(saved, @history)
  @reread_at = patrol.next_after_reading(saved.size())
  @needs_mending = needs_mending(saved, @history)
}

fn needs_mending(saved: Records, found: History) -> Bool {
  not saved.are_intact() and not found.entries.is_empty()
}

// Saves the history again if a record of it has gone, is damaged or old, or has no checksum yet.
pub fn Store.mend(edit self) {
  if @needs_mending {
    @change((edit _saved) => {})
  }
}

// Applies a change to the saved history, taking turns with other processes, and repairs a bad
// record. Once it returns, the change survives a power cut, and the loss of either file.
fn Store.change<R: Plain>(edit self, apply: pure fn(edit History) -> R) -> R {
  claim before record_files.read(_, _) { Turn.wait_for returned _ }

  @change_in(Turn.wait_for(@folder), apply)
}

fn Store.change_in<R: Plain>(edit self, turn: Turn, apply: pure fn(edit History) -> R) -> R {
  proved require turn.folder == @folder
  claim record_files.save.calls.size <= 1 and record_files.read.calls.size <= 1

  // It starts from the files' bytes, and saves what it has encoded.
  claim before record_files.save(_, subject, found, contents) {
    subject is :history
      and last record_files.read(_, subject) returned found
      and read_back(found) returned _
      and last encode returned contents
  }

  saved = record_files.read(@folder, :history)
  var latest = read_back(saved, @history)
  repaired = if needs_mending(saved, latest) {
    record_files.names_without(:history, saved, encode(latest))
  } else {
    []
  }

  answer = apply(edit latest)
  record_files.save(turn, :history, saved, encode(latest))
  for name in repaired { log.repair(name) }
  @history = latest
  @stamps = record_files.stamps(@folder, :history)
  @needs_mending = false
  answer
}

pub data Submission { number: Number, is_repeat: Bool }

// Adds a version, unless it repeats the newest one and `again` is false. Otherwise an updater that
// sends the same bad file at every boot would win it endless trials.
pub fn Store.submit(
  edit self,
  settings: history.Settings,
  allowed_trials: history.AllowedTrials,
  again: Bool,
) -> Submission {
  // What's saved as the newest version is just what was submitted, though a repeat keeps its name.
  claim if succeeds {
    has_saved(@history)
      and @history.newest() is some(newest)
      and newest.number == result.number
      and newest.settings.contents == settings.contents
      and (result.is_repeat or newest.settings.name == settings.name)
  }

  // Unless it's asked for, only different bytes win more trials, and they always do.
  claim if succeeds {
    last read_back returned found
      and result.is_repeat == (not again and found.newest()?.settings.contents == settings.contents)
      and if result.is_repeat { @history == found } else { result.number == found.entries.size + 1 }
  }

  // Nothing is saved that's over a 64th of the wrapper's memory, as that's recorded in the same
  // turn.
  claim Turn.wait_for.calls.size <= 1
  claim before record_files.read(_, _) { Turn.wait_for returned _ }
  claim before record_files.save(_, _, _, _) {
    last memory.wrapper_room(noted) returned _
      and record_files.read(_, :memory) returned noted
      and (noted.are_missing()
        or (memory.newest(noted) is some(note) and settings.contents.size <= note.bytes / 64))
  }

  io.make_folders(@folder)
  now = Clock.now()
  turn = Turn.wait_for(@folder)
  if memory.read_wrapper_room(@folder) is some(max_bytes) and settings.contents.size > max_bytes {
    fail memory.TooLarge { max_bytes }
  }

  @change_in(turn, (edit saved) => {
    if not again and saved.newest_with(settings.contents) is some(number) {
      Submission { number, is_repeat: true }
    } else {
      Submission { number: saved.submit(settings, allowed_trials, now), is_repeat: false }
    }
  })
}

// Returns the new trial once it's on the disk, or none if this version can't have one.
pub fn Store.count_trial(edit self, number: Number) -> TrialId? {
  claim if succeeds { has_saved(@history) }

  // There's a trial just when the history on the disk had one left, and what's saved has used it.
  claim if succeeds {
    last read_back returned found
      and (result is not none)
        == (found.newest()?.number == number and found.entries[number - 1].can_be_tried())
      and if result is some(trial) {
        trials = @history.entries[number - 1].trials
        trial.number == number
          and trial.ordinal == trials.size == found.entries[number - 1].trials.size + 1
          and trials[trials.size - 1].outcome is :unfinished
      } else {
        @history == found
      }
  }

  now = Clock.now()
  @change((edit saved) => if saved.count_trial(number, now) {
    saved.latest_trial(number)
  } else {
    none
  })
}

// An outcome is only ever saved for the trial that it's about.
pub fn Store.record(edit self, trial: TrialId, outcome: Outcome, judge: Number?) {
  claim if succeeds { has_saved(@history) }
  claim if succeeds {
    last read_back returned found
      and @history
        == if found.entry(trial.number)?.trials.size == trial.ordinal {
          recorded(found, trial.number, outcome, judge)
        } else {
          found
        }
  }

  @change((edit saved) => if saved.latest_trial(trial.number) == trial {
    saved.record(trial.number, outcome, judge)
  })
}

fn recorded(take found: History, number: Number, outcome: Outcome, judge: Number?) -> History {
  found.record(number, outcome, judge)
  found
}

pub fn Store.demote(edit self, number: Number, demotion: Demotion) {
  claim if succeeds {
    has_saved(@history)
      and last read_back returned found
      and @history == demoted(found, number, demotion)
  }

  @change((edit saved) => saved.demote(number, demotion))
}

fn demoted(take found: History, number: Number, demotion: Demotion) -> History {
  found.demote(number, demotion)
  found
}

// Returns none once the withdrawal is on the disk, or else why it's refused.
pub fn Store.withdraw(edit self, number: Number) -> Refusal? {
  claim if succeeds and result is none { has_saved(@history) and @history.is_withdrawn(number) }

  // It's refused just when the history calls for that, and nothing else changes.
  claim if succeeds and (old @history).refusal_to_withdraw(number) is some(refusal) {
    result == refusal and record_files.save never called
  } else if succeeds {
    last read_back returned found
      and last Clock.now returned time
      and result == found.refusal_to_withdraw(number)
      and @history == withdrawn(found, number, time)
  }

  // Even to take a turn would write to the folder, which may not exist.
  if @history.refusal_to_withdraw(number) is some(refusal) { return refusal }
  now = Clock.now()
  @change((edit saved) => saved.withdraw(number, now))
}

fn withdrawn(take found: History, number: Number, now: Moment) -> History {
  _ = found.withdraw(number, now)
  found
}

// A save succeeded, and this is the history that was last encoded for it.
spec fn has_saved(contents: History) -> Bool {
  record_files.save(_, :history) returned _ and last encode(saved) returned _ and saved == contents
}
