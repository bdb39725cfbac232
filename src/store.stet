// The folder that holds a service's history.
import io
import json
import ./checksum
import ./history { History, Number, Outcome, TrialId, Version }
import ./working_copy

// How long a change waits for another process's. A save takes far less, even on slow flash.
const turn_wait = 10s

pub type Store {
  pub readonly folder: Path,
  pub readonly history: History = History.new(),  // As it was last read or saved.
  stamp: io.Stat? = none,                         // Of the file that was last read.
  needs_mending: Bool = false,
}
  // Whatever happens to the file, nothing that was known is forgotten or rewritten.
  claim every pub method { history.continues(old @history, @history) }

// The history can't be read. It's never replaced by an empty one, which would lose the trusted
// settings for good.
pub data Damaged { reason: LogLine }

pub Damaged is Shown {
  fn text(self) -> LogLine {
    "history.json is damaged, so it was left as it is: {@reason}"
  }
}

// The service has run here, but the history has gone. Starting a new one would give out the same
// numbers again, and so overwrite the last copy of the trusted settings.
pub data Lost {}

pub Lost is Shown {
  fn text(self) -> LogLine {
    "history.json has gone, though the service has run here: put it back, or move working-copies away to start afresh"
  }
}

// A folder that's new, or doesn't exist yet, has an empty history.
pub fn Store.open(folder: Path) -> Store {
  claim if succeeds and result.history.entries.is_empty() { working_copy.any_in returned false }

  // This comes first, since the history is saved before any copy is made.
  has_run = working_copy.any_in(folder)
  var store = Store { folder }
  store.refresh()
  if has_run and store.history.entries.is_empty() { fail Lost {} }
  store
}

fn Store.history_file(self) -> Path { "{@folder}/history.json" }

fn encode(contents: History) -> List<u8> { checksum.wrap(json.encode(contents)) }

fn decode(saved: [u8]) -> History {
  claim if succeeds { checksum.unwrap(saved) is not none }

  body = checksum.unwrap(saved) else fail Damaged { reason: "its checksum is wrong or missing" }
  json.decode_saved<History>(body) catch e { fail Damaged { reason: "{e}" } }
}

// What's saved reads back as it was.
pub proof fn reads_back(contents: History) { claim decode(encode(contents)) == contents }

// Other processes add to the file, but it's only believed if it still says all that's known.
fn read_back(saved: [u8]?, known: History) -> History {
  claim if succeeds { history.continues(known, result) }

  found = decode(saved else return known)
  if not found.can_come_from(known) {
    fail Damaged { reason: "it contradicts what it said earlier" }
  }

  found
}

// Reads the history, if it has changed. Each save makes a new file, so a Stat shows that.
pub fn Store.refresh(edit self) {
  stamp = io.stat(@history_file())
  if stamp is not none and stamp == @stamp { return }
  saved = some(io.read(@history_file())) catch io.Error { reason: :missing, .. } { none }
  @history = read_back(saved, @history)
  @stamp = stamp
  @needs_mending = match saved {
    some(bytes) => checksum.is_missing_from(bytes)
    none => not @history.entries.is_empty()
  }
}

// Saves the history again if the file has gone, or has no checksum yet.
pub fn Store.mend(edit self) {
  if not @needs_mending { return }
  @change((edit _saved) => {})
  Log.line("probation: history.json has been saved again")
}

// Applies a change to the saved history, taking turns with other processes. Once it returns, the
// change survives a power cut.
fn Store.change<R: Plain>(edit self, apply: pure fn(edit History) -> R) -> R {
  claim before io.update(path, _, _, _) { path == (old self).history_file() }
  claim io.update.calls.size <= 1

  var changed: (History, R)? = none
  io.update(@history_file(), wait: turn_wait, saved => {
    // It starts from the file's bytes, and saves what it has encoded.
    claim if succeeds { read_back(saved) returned _ and last encode returned result }

    var latest = read_back(saved, @history)
    answer = apply(edit latest)
    encoded = encode(latest)
    changed = (latest, answer)
    encoded
  })

  (latest, answer) = take changed else panic("an update that succeeds has called its function")
  @history = latest
  @needs_mending = false
  answer
}

pub data Submission { number: Number, is_repeat: Bool }

// Adds a version, unless it repeats the newest one and `again` is false. Otherwise an updater that
// sends the same bad file at every boot would win it endless trials.
pub fn Store.submit(
  edit self,
  settings: history.Settings,
  allowed_trials: history.AllowedTrials,
  again: Bool,
) -> Submission {
  // What's saved as the newest version is just what was submitted.
  claim if succeeds {
    has_saved(@history)
      and (@history.candidate else @history.trusted) == Version { number: result.number, settings }
  }

  io.make_folders(@folder)
  now = Clock.now()
  @change((edit saved) => {
    if not again and saved.newest_with(settings) is some(number) {
      Submission { number, is_repeat: true }
    } else {
      Submission { number: saved.submit(settings, allowed_trials, now), is_repeat: false }
    }
  })
}

// Returns the new trial once it's on the disk, or none if this version can't have one.
pub fn Store.count_trial(edit self, number: Number) -> TrialId? {
  claim if succeeds { has_saved(@history) }

  // There's a trial just when the history on the disk had one left, and what's saved has used it.
  claim if succeeds {
    last read_back returned found
      and (result is not none)
        == (found.candidate?.number == number and found.entries[number - 1].can_be_tried())
      and if result is some(trial) {
        trials = @history.entries[number - 1].trials
        trial.number == number
          and trial.ordinal == trials.size == found.entries[number - 1].trials.size + 1
          and trials[trials.size - 1].outcome is :unfinished
      } else {
        @history == found
      }
  }

  now = Clock.now()
  @change((edit saved) => if saved.count_trial(number, now) {
    saved.latest_trial(number)
  } else {
    none
  })
}

// An outcome is only ever saved for the trial that it's about.
pub fn Store.record(edit self, trial: TrialId, outcome: Outcome) {
  claim if succeeds { has_saved(@history) }
  claim if succeeds {
    last read_back returned found
      and @history
        == if found.entry(trial.number)?.trials.size == trial.ordinal {
          recorded(found, trial.number, outcome)
        } else {
          found
        }
  }

  @change((edit saved) => if saved.latest_trial(trial.number) == trial {
    saved.record(trial.number, outcome)
  })
}

fn recorded(take found: History, number: Number, outcome: Outcome) -> History {
  found.record(number, outcome)
  found
}

// An update succeeded, and this is the history that it was last given to save.
spec fn has_saved(contents: History) -> Bool {
  io.update returned _ and last encode(saved) returned _ and saved == contents
}
