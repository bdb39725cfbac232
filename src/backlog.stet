// What the supervisor has decided, and the disk has yet to take.
import ./history { Demotion, History, Number, Outcome, TrialId }
import ./log
import ./report
import ./store { Store }

// What came of a trial, and the version that judged it, if one has finished doing so.
pub data Finding { trial: TrialId, outcome: Outcome, judge: Number? = none }

pub data Backlog {
  finding: Finding? = none,                  // The latest trial's.
  demotions: List<(Number, Demotion)> = [],  // Oldest first.
}

pub fn Backlog.save_outcome(edit self, edit store: Store) {
  // An outcome is kept until the store has taken it.
  claim if fails { @finding == old @finding }
  claim if succeeds and old @finding is some(given) {
    Store.record(_, given.trial, given.outcome, given.judge) returned _
  }

  Finding { trial, outcome, judge } = @finding else return
  store.record(trial, outcome, judge)
  @finding = none
  number = trial.number
  if store.history.entry(number) is some(entry) {
    log.version(number, "is {report.standing_text(store.history, number, entry)}")
  }
}

pub fn Backlog.save_demotions(edit self, edit store: Store) {
  // A demotion is kept until the store has taken it.
  claim every (number, demotion) in old @demotions {
    @demotions.has((number, demotion)) or Store.demote(_, number, demotion) returned _
  }

  claim every waiting in @demotions { (old @demotions).has(waiting) }
  claim before Store.demote(_, number, demotion) { (old @demotions).has((number, demotion)) }

  while @demotions.first() is some((number, demotion)) {
    store.demote(number, demotion)
    if store.history.entry(number)?.standing() is some(:demoted) {
      log.version(number, "has had its demotion saved")
    } else {
      log.version(number, "isn't demoted after all, as a withdrawal was saved first")
    }

    _ = @demotions.remove(0)
  }
}

// The trusted versions that can be launched, newest first. A demotion counts before it's saved, but
// as in the history, it never takes the last one.
pub fn Backlog.lineup(self, saved: History) -> List<Number> {
  claim result.is_empty() == (saved.current() is none)
  claim if @demotions.is_empty() { result.first() == saved.current()?.number }
  claim every number in result {
    saved.kept(number) is not none and saved.entry(number)?.standing() is some(:trusted)
  }

  claim result.size == 1 or every (number, _) in @demotions { not result.has(number) }

  kept = saved.kept_numbers()
  left = kept.filter(number => not @demotions.any(((demoted, _)) => demoted == number))
  if left.is_empty() { copy kept.last_items(1) } else { left }
}
