// The history of every version that has been submitted, and the rules for changing it.
//
// It also holds the bytes of the versions that may still be launched, so that one atomic save
// covers both a verdict and the settings that it's about.
import json { Json }

// Versions are numbered from 1, in the order that they were submitted.
pub type Number = Int where it >= 1
pub type AllowedTrials = Int where it >= 1

// A settings file. Its name is kept because services often tell the format from the extension.
pub data Settings { name: Text, contents: List<u8> }
pub data Version { number: Number, settings: Settings }

// Why a launch of the service ended.
pub type Failure =
  | cannot_run(reason: Text)  // The wrapper had trouble of its own, such as a missing program.
  | exited(code: Int)
  | killed(signal: Int)
  | never_ready
  | went_silent
  | unhealthy(status: Text)

// What came of a trial. After a failure, the current version judges it by going through a probation
// of its own, which decides between `rejected` and `postponed`.
pub type Outcome =
  | unfinished  // It's still running, or was cut short by a stop, a power cut or a newer version.
  | passed
  | failed(Failure)  // It hasn't been judged.
  | postponed(failure: Failure, judge_failure: Failure)
  | rejected(Failure)

pub data Trial {
  began: Moment,
  fallback: Number?,  // The current version at that time.
  outcome: Outcome = :unfinished,
  // The version that judged it, if that wasn't the fallback, which had been withdrawn. Older
  // releases refuse a history that has this, so it's left out otherwise.
  stand_in: Number? = none,
}

pub Trial is Json { stand_in as "judge" }

// The version that judged this trial, if it has been judged.
pub fn Trial.judge(self) -> Number? { @stand_in else @fallback }

// Names one trial of one version. A version's first trial has the ordinal 1.
pub data TrialId { number: Number, ordinal: Int }

// A trusted version met this failure between two probations of an older one, which passed both.
pub data Demotion { time: Moment, failure: Failure, reserve: Number }

// What the history remembers about one version.
pub data Entry {
  name: Text,
  submitted: Moment,
  allowed_trials: AllowedTrials,
  trials: List<Trial> = [],
  demotion: Demotion? = none,
  withdrawn: Moment? = none,
}

pub type Standing = unproven | trusted | rejected | demoted | withdrawn

pub fn Entry.standing(self) -> Standing {
  spec outcome = @trials.last()?.outcome
  claim (result is :withdrawn) == (@withdrawn is not none)
  claim if @withdrawn is none {
    (result is :trusted) == (outcome is some(:passed) and @demotion is none)
      and (result is :demoted) == (outcome is some(:passed) and @demotion is not none)
      and (result is :rejected) == (outcome is some(:rejected(_)))
  }

  if @withdrawn is not none { return :withdrawn }
  latest = @trials.last() else return :unproven
  match latest.outcome {
    :passed => if @demotion is none { :trusted } else { :demoted }
    :rejected(_) => :rejected
    :unfinished | :failed(_) | :postponed(_, _) => :unproven
  }
}

pub fn Entry.can_be_tried(self) -> Bool {
  @standing() is :unproven and @trials.size < @allowed_trials
}

const max_reserves = 2

// `trusted` and `candidate` have their names from the first release, and mean less and more than
// those say, so other modules ask for `current()` and `newest()`. Saving them under other names
// would cost a damaged history the error that says which fields are at fault.
pub type History {
  pub readonly entries: List<Entry> = [],     // Version n is at index n - 1.
  trusted: Version? = none,                   // Only the current version.
  pub readonly reserves: List<Version> = [],  // The trusted versions before it, newest first.
  // The newest version, unless that's the current one. It stays here if it's rejected, demoted or
  // withdrawn, so that a repeat of its bytes can be told.
  candidate: Version? = none,
}
  // No version has had more trials than it was allowed.
  claim every entry in @entries { entry.trials.size <= entry.allowed_trials }

  // Only a version that has passed is ever demoted.
  claim every entry in @entries { entry.demotion is none or entry.standing() is :demoted }

  // The settings in `trusted` are those of the newest trusted version, if there's any.
  claim if @trusted is some(version) {
    version.number <= @entries.size and @entries[version.number - 1].standing() is :trusted
  }

  claim every at, entry in @entries {
    if entry.standing() is :trusted { @trusted is some(version) and at < version.number }
  }

  // The reserves are the trusted versions just before it, with none left out between them.
  claim @reserves.size <= max_reserves
  claim every at, reserve in @reserves {
    @trusted is some(current)
      and reserve.number < (if at == 0 { current.number } else { @reserves[at - 1].number })
      and reserve.number <= @entries.size
      and @entries[reserve.number - 1].standing() is :trusted
  }

  // allow(slow-guard): there are at most two reserves.
  claim every at, entry in @entries {
    entry.standing() is not :trusted
      or @trusted?.number == at + 1
      or (any reserve in @reserves { reserve.number == at + 1 })
      or (every reserve in @reserves { reserve.number > at + 1 })
  }

  claim if @candidate is some(version) {
    version.number == @entries.size and @entries[version.number - 1].standing() is not :trusted
  }

  // The trusted settings only ever give way to those of the candidate, or the newest reserve.
  claim every method {
    @trusted == old @trusted
      or (@trusted is some(version)
        and (old @candidate == version or (old @reserves).first() == version))
  }

  // Nothing that the history says is ever forgotten or rewritten.
  claim every method { continues(old self, self) }

  // So a copy from before a change can always be told from one after it.
  claim every method { self == old self or not continues(self, old self) }

// Whether `now` still says all that `was` did. It still has a trusted version, and no version's
// settings have changed.
pub spec fn continues(was: History, now: History) -> Bool {
  now.entries.size >= was.entries.size
    and (every at, entry in was.entries { continues_entry(entry, now.entries[at]) })
    and (was.trusted is none or now.trusted is not none)
    and continues_version(was, now.trusted)
    and continues_version(was, now.candidate)
    and every reserve in now.reserves { continues_version(was, reserve) }
}

// A version that `was` already knew has the settings that it had there.
spec fn continues_version(was: History, version: Version?) -> Bool {
  version is not some(kept)
    or kept.number > was.entries.size
    or version == was.trusted
    or version == was.candidate
    or was.reserves.has(kept)
}

// A verdict is final, but for a trusted version's demotion or withdrawal. Until there's a verdict
// or a withdrawal, the latest trial may get further, and others may follow.
spec fn continues_entry(was: Entry, now: Entry) -> Bool {
  if was.standing() is :trusted {
    return (Entry { ..now, demotion: none, withdrawn: none }) == was
  }

  if was.standing() is not :unproven { return now == was }
  now.name == was.name
    and now.submitted == was.submitted
    and now.allowed_trials == was.allowed_trials
    and now.trials.size >= was.trials.size
    and every at, trial in was.trials {
      now.trials[at] == trial or (at == was.trials.size - 1 and advances(trial, now.trials[at]))
    }
}

// A trial gets one result, and after a failure, one judgment of that same failure.
spec fn advances(was: Trial, now: Trial) -> Bool {
  now.began == was.began and now.fallback == was.fallback and match (was.outcome, now.outcome) {
    (:unfinished, later) => later is not :unfinished
    (:failed(failure), :postponed(judged, _) | :rejected(judged)) => judged == failure
    else => false
  }
}

// So what holds of one change holds of any number of them.
pub proof fn continues_through(first: History, second: History, third: History) {
  require continues(first, second) and continues(second, third)
  claim continues(first, third)
}

// The harm that it rules out: losing the way back, undoing a demotion or a withdrawal, or getting
// trials back.
pub proof fn nothing_is_lost(was: History, now: History) {
  require continues(was, now)
  claim if was.trusted is some(kept) {
    now.trusted is some(version)
      and (version == kept
        or version.number > kept.number
        or (now.entries[kept.number - 1].standing() is :demoted | :withdrawn
          and was.reserves.has(version)))
  }

  // A demoted or withdrawn version never comes back, and gets no more trials or verdicts.
  claim every at, entry in was.entries {
    if entry.standing() is :demoted | :withdrawn {
      now.entries[at] == entry
        and not now.kept_numbers().has(at + 1)
        and not now.entries[at].can_be_tried()
    }
  }

  claim every at, entry in was.entries {
    later = now.entries[at]
    later.allowed_trials - later.trials.size <= entry.allowed_trials - entry.trials.size
  }
}

// A history with no reserves has the same bytes as before there were any, so the sound records of
// an older folder need no repair.
pub History is Json {
  is_saved = true
  omits_defaults = true
}

pub Entry is Json  // It writes its defaults, as it always has.

pub fn History.new() -> History { History {} }

pub fn History.entry(self, number: Number) -> read Entry? { @entries.get(number - 1) }

// The newest trusted version, which starts at boot and judges trials.
pub fn History.current(self) -> read Version? {
  claim if result is some(version) { @entries[version.number - 1].standing() is :trusted }
  claim every at, entry in @entries {
    if entry.standing() is :trusted { result is some(version) and at < version.number }
  }

  @trusted
}

// The version that was submitted last, whatever has become of it.
pub fn History.newest(self) -> read Version? {
  claim result == if @candidate is none { @trusted } else { @candidate }

  @candidate else @trusted
}

pub fn History.is_withdrawn(self, number: Number) -> Bool { @entry(number)?.withdrawn is not none }

// Whether a withdrawal has left this version no reason to run. An unproven one can't be promoted
// once there's a newer one, and if that's withdrawn, no trial is coming to cut it short.
pub fn History.rules_out(self, number: Number) -> Bool {
  claim if @is_withdrawn(number) { result }
  claim if @entry(number)?.standing() is some(:trusted) { not result }

  @is_withdrawn(number)
    or (@entry(number)?.standing() is some(:unproven) and @entries.last()?.withdrawn is not none)
}

// The numbers of the trusted versions whose settings are kept, newest first.
pub fn History.kept_numbers(self) -> List<Number> {
  claim result.first() == @trusted?.number
  claim every number in result {
    @kept(number)?.number == number and @entry(number)?.standing() is some(:trusted)
  }

  current = @trusted else return []
  [current.number] + @reserves.map(reserve => reserve.number)
}

// The trusted version with this number, if its settings are kept.
pub fn History.kept(self, number: Number) -> read Version? {
  if @trusted?.number == number { return @trusted }
  @reserves.first_where(reserve => reserve.number == number)
}

pub fn History.latest_trial(self, number: Number) -> TrialId? {
  entry = try @entry(number)
  if entry.trials.is_empty() { none } else { TrialId { number, ordinal: entry.trials.size } }
}

// Whether changes to `earlier` could have led to this history.
pub fn History.can_come_from(self, earlier: History) -> Bool {
  claim result == continues(earlier, self)

  if @entries.size < earlier.entries.size { return false }
  if earlier.trusted is not none and @trusted is none { return false }
  (@trusted is not some(current) or earlier.agrees_with(current))
    and (@candidate is not some(newest) or earlier.agrees_with(newest))
    and (@reserves.all(reserve => earlier.agrees_with(reserve)))
    and every at, entry in earlier.entries { @entries[at].can_come_from(entry) }
}

fn History.agrees_with(self, later: Version) -> Bool {
  later.number > @entries.size or @trusted == later or @candidate == later or @reserves.has(later)
}

fn Entry.can_come_from(self, earlier: Entry) -> Bool {
  claim result == continues_entry(earlier, self)

  if self == earlier { return true }
  if earlier.standing() is :trusted {
    return (Entry { ..self, demotion: none, withdrawn: none }) == earlier
  }

  if earlier.standing() is not :unproven or @trials.size < earlier.trials.size { return false }
  if (Entry { ..self, trials: earlier.trials, demotion: earlier.demotion, withdrawn: none })
      != earlier {
    return false
  }

  latest = earlier.trials.last() else return true
  at = earlier.trials.size - 1
  @trials[..at] == earlier.trials[..at]
    and (Trial { ..@trials[at], outcome: latest.outcome, stand_in: latest.stand_in }) == latest
    and (@trials[at] == latest or can_follow(latest.outcome, @trials[at].outcome))
}

// Returns the newest version's number if its settings have exactly these bytes, under any name.
pub fn History.newest_with(self, contents: [u8]) -> Number? {
  newest = try @newest()
  if newest.settings.contents == contents { newest.number } else { none }
}

// Adds a version, which takes the place of any earlier candidate.
pub fn History.submit(
  edit self,
  take settings: Settings,
  allowed_trials: AllowedTrials,
  now: Moment,
) -> Number {
  claim @trusted == old @trusted and @reserves == old @reserves
  claim @candidate is some(version)
    and version.number == result
    and version.settings == old settings
  claim result == @entries.size
  claim @entries
    == old @entries + [Entry { name: (old settings).name, submitted: now, allowed_trials }]

  @entries.push(Entry { name: settings.name, submitted: now, allowed_trials })
  @candidate = Version { number: @entries.size, settings }
  @entries.size
}

spec fn differs_only_in(number: Number, was: History, now: History) -> Bool {
  now.entries.size == was.entries.size
    and every at, entry in was.entries { at == number - 1 or now.entries[at] == entry }
}

// Uses up one of this version's trials. Returns false if it isn't the candidate, or can't be tried.
pub fn History.count_trial(edit self, number: Number, now: Moment) -> Bool {
  claim @trusted == old @trusted and @reserves == old @reserves and @candidate == old @candidate
  claim result == (old @candidate?.number == number and (old @entries)[number - 1].can_be_tried())
  claim if result {
    @entries[number - 1].trials
      == (old @entries)[number - 1].trials + [Trial { began: now, fallback: @trusted?.number }]
  } else {
    self == old self
  }

  claim differs_only_in(number, old self, self)

  if @candidate?.number != number { return false }
  edit entry = @entries[number - 1]
  if not entry.can_be_tried() { return false }
  entry.trials.push(Trial { began: now, fallback: @trusted?.number })
  true
}

// A judgment may follow `unfinished` directly, if the disk refused the failure before it.
fn can_follow(earlier: Outcome, later: Outcome) -> Bool {
  match later {
    :unfinished => false
    :passed | :failed(_) => earlier is :unfinished
    :postponed(failure, _) | :rejected(failure) =>
      earlier is :unfinished or earlier == :failed(failure)
  }
}

// Records the outcome of this version's latest trial. It changes nothing if the outcome comes too
// late: the trial has one already, the version is withdrawn, or it passed after a newer one had
// replaced it.
pub fn History.record(edit self, number: Number, take outcome: Outcome, judge: Number? = none) {
  claim @candidate == if @trusted == old @trusted { old @candidate } else { none }

  // A version is promoted just when it's the candidate, and passes a trial that hasn't failed.
  claim (@trusted != old @trusted)
    == (old outcome is :passed
      and old @candidate?.number == number
      and not (old self).is_withdrawn(number)
      and (old @entries)[number - 1].trials.last()?.outcome is some(:unfinished))

  // The version that it replaces becomes a reserve, and only a fourth trusted one is dropped.
  claim if @trusted != old @trusted and old @trusted is some(replaced) {
    @reserves == [replaced] + (old @reserves).first_items(1)
  } else {
    @reserves == old @reserves
  }

  // The latest trial gets the very outcome that was given, unless that's too late.
  claim if (old self).entry(number) is some(entry) and entry.trials.last() is some(latest) {
    stand_in = if judge == latest.fallback { none } else { judge }
    recorded = Trial { ..latest, outcome: old outcome, stand_in }
    is_replaced = old outcome is :passed and old @candidate?.number != number
    if advances(latest, recorded) and not is_replaced and entry.withdrawn is none {
      @entries[number - 1].trials == entry.trials.with_item_at(entry.trials.size - 1, recorded)
    } else {
      self == old self
    }
  } else {
    self == old self
  }

  claim differs_only_in(number, old self, self)

  if @is_withdrawn(number) { return }
  edit entry = @entries.get(number - 1) else return
  edit trial = entry.trials.last() else return
  if not can_follow(trial.outcome, outcome) { return }
  if outcome is :passed {
    if @candidate?.number != number { return }
    if replace(edit @trusted, @candidate.take()) is some(replaced) {
      @reserves.insert(0, replaced)
      @reserves.truncate(max_reserves)
    }
  }

  trial.outcome = outcome
  trial.stand_in = if judge == trial.fallback { none } else { judge }
}

// Every other trusted version's settings are still kept. So are the newest version's, to tell a
// repeat.
spec fn drops_only(number: Number, was: History, now: History) -> Bool {
  (every version in was.reserves {
    version.number == number or now.trusted == version or now.reserves.has(version)
  })
    and (was.trusted?.number == number or now.trusted == was.trusted)
    and (was.newest() is not some(newest)
      or newest.number != now.entries.size
      or now.newest() == newest)
}

fn History.is_last_trusted(self, number: Number) -> Bool {
  @trusted?.number == number and @reserves.is_empty()
}

type Retirement = demoted(Demotion) | withdrawn(Moment)

// Takes a version out of use for good. If it's the current one, the newest reserve takes its place.
fn History.retire(edit self, number: Number, take retirement: Retirement) {
  proved require @entry(number) is some(entry)
    and (entry.standing() is :trusted
      or (entry.standing() is :unproven and retirement is :withdrawn(_)))
  proved require not @is_last_trusted(number)

  if @trusted?.number == number {
    retired = replace(edit @trusted, @reserves.remove(0))
    if number == @entries.size { @candidate = retired }  // Its bytes are still a repeat.
  } else {
    @reserves.retain(reserve => reserve.number != number)
  }

  match take retirement {
    :demoted(demotion) => @entries[number - 1].demotion = demotion
    :withdrawn(time) => @entries[number - 1].withdrawn = time
  }
}

// Stops trusting this version. It changes nothing if the version isn't trusted, or if it's the last
// one left to start. It may be a reserve by now, if a promotion was saved first.
pub fn History.demote(edit self, number: Number, take demotion: Demotion) {
  spec was = old self
  claim if was.entry(number) is some(entry)
      and entry.standing() is :trusted
      and (was.trusted?.number != number or was.reserves.size > 0) {
    @entries[number - 1] == Entry { ..entry, demotion: old demotion }
  } else {
    self == was
  }

  claim differs_only_in(number, was, self) and drops_only(number, was, self)

  if @entry(number)?.standing() is some(:trusted) and not @is_last_trusted(number) {
    @retire(number, :demoted(demotion))
  }
}

// Why a version can't be withdrawn.
pub table Refusal | reason: LogLine {
  unknown         | "there's no such version"
  rejected        | "it has been rejected"
  demoted         | "it has been demoted"
  last_trusted    | "it's the only trusted version left to start, so another has to pass first"
}

pub fn History.refusal_to_withdraw(self, number: Number) -> Refusal? {
  claim (result is none)
    == (@entry(number)?.standing() is some(:trusted | :unproven | :withdrawn)
      and @kept_numbers() != [number])

  entry = @entry(number) else return :unknown
  match entry.standing() {
    :rejected => :rejected
    :demoted => :demoted
    :trusted if @is_last_trusted(number) => :last_trusted
    :trusted | :unproven | :withdrawn => none
  }
}

// Takes this version out of use for good. It changes nothing if that's refused, or has been done.
pub fn History.withdraw(edit self, number: Number, now: Moment) -> Refusal? {
  spec was = old self
  claim result == was.refusal_to_withdraw(number)
  claim if result is none and not was.is_withdrawn(number) {
    @entries[number - 1] == Entry { ..was.entries[number - 1], withdrawn: now }
  } else {
    self == was
  }

  claim differs_only_in(number, was, self) and drops_only(number, was, self)

  if @refusal_to_withdraw(number) is some(refusal) { return refusal }
  if not @is_withdrawn(number) { @retire(number, :withdrawn(now)) }
  none
}
