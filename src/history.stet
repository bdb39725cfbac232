// The history of every version that has been submitted, and the rules for changing it.
//
// It also holds the bytes of the two versions that may still be launched, so that one atomic save
// covers both a verdict and the settings that it's about.
import json { Json }

// Versions are numbered from 1, in the order that they were submitted.
pub type Number = Int where it >= 1
pub type AllowedTrials = Int where it >= 1

// A settings file. Its name is kept because services often tell the format from the extension.
pub data Settings { name: Text, contents: List<u8> }
pub data Version { number: Number, settings: Settings }

// Why a launch of the service ended.
pub type Failure =
  | cannot_run(reason: Text)  // The wrapper had trouble of its own, such as a missing program.
  | exited(code: Int)
  | killed(signal: Int)
  | never_ready
  | went_silent
  | unhealthy(status: Text)

// What came of a trial. After a failure, the trusted version goes through a probation of its own,
// called the check, which decides between `rejected` and `postponed`.
pub type Outcome =
  | unfinished  // It's still running, or was cut short by a stop, a power cut or a newer version.
  | passed
  | failed(Failure)  // No check has finished.
  | postponed(failure: Failure, check_failure: Failure)
  | rejected(Failure)

pub data Trial {
  began: Moment,
  fallback: Number?,  // The newest trusted version at that time.
  outcome: Outcome = :unfinished,
}

// What the history remembers about one version.
pub data Entry {
  name: Text,
  submitted: Moment,
  allowed_trials: AllowedTrials,
  trials: List<Trial> = [],
}

pub type Standing = unproven | trusted | rejected

pub fn Entry.standing(self) -> Standing {
  claim (result is :trusted) == (@trials.last()?.outcome is some(:passed))
  claim (result is :rejected) == (@trials.last()?.outcome is some(:rejected(_)))

  latest = @trials.last() else return :unproven
  match latest.outcome {
    :passed => :trusted
    :rejected(_) => :rejected
    :unfinished | :failed(_) | :postponed(_, _) => :unproven
  }
}

pub fn Entry.can_be_tried(self) -> Bool {
  @standing() is :unproven and @trials.size < @allowed_trials
}

pub type History {
  pub readonly entries: List<Entry> = [],   // Version n is at index n - 1.
  pub readonly trusted: Version? = none,    // The newest trusted version.
  pub readonly candidate: Version? = none,  // The newest version, unless that's trusted.
}
  // No version has had more trials than it was allowed.
  claim every entry in @entries { entry.trials.size <= entry.allowed_trials }

  // The settings in `trusted` are those of the newest version that has passed, if any has.
  claim if @trusted is some(version) {
    version.number <= @entries.size and @entries[version.number - 1].standing() is :trusted
  }

  claim every at, entry in @entries {
    if entry.standing() is :trusted { @trusted is some(version) and at < version.number }
  }

  claim if @candidate is some(version) {
    version.number == @entries.size and @entries[version.number - 1].standing() is not :trusted
  }

  // The trusted settings only ever give way to those of the candidate.
  claim every method {
    @trusted == old @trusted or (@trusted is not none and @trusted == old @candidate)
  }

  // No version or trial is forgotten, no allowance grows, and a verdict is final.
  claim every method {
    @entries.size >= (old @entries).size
      and every at, was in old @entries { continues(was, @entries[at]) }
  }

spec fn continues(was: Entry, now: Entry) -> Bool {
  if was.standing() is not :unproven { return now == was }
  now.allowed_trials == was.allowed_trials and now.trials.size >= was.trials.size
}

pub History is Json { is_saved = true }

pub fn History.new() -> History { History {} }

pub fn History.entry(self, number: Number) -> read Entry? { @entries.get(number - 1) }

// Returns the newest version's number if it has exactly these settings.
pub fn History.newest_with(self, settings: Settings) -> Number? {
  newest = try (@candidate else @trusted)
  if newest.settings == settings { newest.number } else { none }
}

// Adds a version, which takes the place of any earlier candidate.
pub fn History.submit(
  edit self,
  take settings: Settings,
  allowed_trials: AllowedTrials,
  now: Moment,
) -> Number {
  claim @trusted == old @trusted
  claim @candidate is some(version)
    and version.number == result
    and version.settings == old settings
  claim @entries.size == (old @entries).size + 1 and @entries[result - 1].trials.is_empty()

  @entries.push(Entry { name: settings.name, submitted: now, allowed_trials })
  @candidate = Version { number: @entries.size, settings }
  @entries.size
}

// Uses up one of this version's trials. Returns false if it isn't the candidate, or can't be tried.
pub fn History.count_trial(edit self, number: Number, now: Moment) -> Bool {
  claim @trusted == old @trusted and @candidate == old @candidate
  claim result == (old @candidate?.number == number and (old @entries)[number - 1].can_be_tried())
  claim if result {
    @entries[number - 1].trials.size == (old @entries)[number - 1].trials.size + 1
  } else {
    self == old self
  }

  if @candidate?.number != number { return false }
  edit entry = @entries[number - 1]
  if not entry.can_be_tried() { return false }
  entry.trials.push(Trial { began: now, fallback: @trusted?.number })
  true
}

// A check's result may follow `unfinished` directly, if the disk refused the failure before it.
table can_follow(earlier: Outcome, later: Outcome) -> Bool {
  :unfinished               | :passed or :failed(_)            => true
  :unfinished or :failed(_) | :postponed(_, _) or :rejected(_) => true
  _                         | _                                => false
}

// Records the outcome of this version's latest trial. It changes nothing if the outcome comes too
// late: the trial has one already, or the version passed after a newer one had replaced it.
pub fn History.record(edit self, number: Number, take outcome: Outcome) {
  claim @candidate == if @trusted == old @trusted { old @candidate } else { none }

  // A version is promoted just when it's the candidate, and passes a trial that hasn't failed.
  claim (@trusted != old @trusted)
    == (old outcome is :passed
      and old @candidate?.number == number
      and (old @entries)[number - 1].trials.last()?.outcome is some(:unfinished))

  edit entry = @entries.get(number - 1) else return
  edit trial = entry.trials.last() else return
  if not can_follow(trial.outcome, outcome) { return }
  if outcome is :passed {
    if @candidate?.number != number { return }
    @trusted = @candidate.take()
  }

  trial.outcome = outcome
}
