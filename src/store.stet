// The folder that holds a service's history.
import io
import json
import ./history { History }

// How long a change waits for another process's. A save takes far less, even on slow flash.
const turn_wait = 10s

pub type Store { folder: Path }

// The history can't be read. It's never replaced by an empty one, which would lose the trusted
// settings for good.
pub data Damaged { reason: LogLine }

pub Damaged is Shown {
  fn text(self) -> LogLine {
    "history.json is damaged, so it was left as it is: {@reason}"
  }
}

pub fn Store.new(folder: Path) -> Store { Store { folder } }

pub fn Store.create(self) { io.make_folders(@folder) }

fn Store.history_file(self) -> Path { "{@folder}/history.json" }

fn decode(saved: [u8]) -> History {
  json.decode_saved<History>(saved) catch e { fail Damaged { reason: "{e}" } }
}

pub fn Store.load(self) -> History {
  saved = io.read(@history_file()) catch io.Error { reason: :missing, .. } { return History.new() }
  decode(saved)
}

// Applies a change to the saved history, taking turns with other processes. Once it returns, the
// change survives a power cut.
fn Store.change<R: Plain>(self, apply: pure fn(edit History) -> R) -> R {
  var answer: R? = none
  io.update(@history_file(), wait: turn_wait, saved => {
    var history = if saved is some(bytes) { decode(bytes) } else { History.new() }
    answer = apply(edit history)
    json.encode(history).into_bytes()
  })

  answer else panic("an update that succeeds has called its function")
}

pub data Submission { number: history.Number, is_repeat: Bool }

// Adds a version, unless it repeats the newest one and `again` is false. Otherwise an updater that
// sends the same bad file at every boot would win it endless trials.
pub fn Store.submit(
  self,
  settings: history.Settings,
  allowed_trials: history.AllowedTrials,
  again: Bool,
) -> Submission {
  now = Clock.now()
  @change((edit saved) => {
    if not again and saved.newest_with(settings) is some(number) {
      Submission { number, is_repeat: true }
    } else {
      Submission { number: saved.submit(settings, allowed_trials, now), is_repeat: false }
    }
  })
}
