// When the current version keeps failing, it's compared with its reserves, to tell bad settings
// from bad surroundings. A lineup has the trusted versions that can be launched, newest first.
import ./history { Failure, Number }

const failures_before_comparing = 3

pub type Stage =
  | before          // The reserve runs.
  | between         // It has completed a probation, so the current version runs once more.
  | after(Failure)  // That has failed, so the reserve runs again.

// One launch of a comparison.
pub data Step { current: Number, reserve: Number, stage: Stage = :before } where reserve < current

// The version that it launches.
pub fn Step.number(self) -> Number {
  if @stage is :between { @current } else { @reserve }
}

// Whether it's still about the current version and one of its reserves.
pub fn Step.fits(self, lineup: [Number]) -> Bool {
  lineup.first() == @current and lineup.has(@reserve)
}

// Gives the next reserve after `tried` its launch.
fn next_reserve(current: Number, tried: Number, lineup: [Number]) -> Step? {
  require tried <= current

  Step { current, reserve: try lineup.first_where(number => number < tried) }
}

// Returns none if the comparison ends there, with nothing held against the current version.
pub fn Step.after_failure(self, failure: Failure, lineup: [Number]) -> Step? {
  if failure is :cannot_run(_) { return none }
  match @stage {
    :before => next_reserve(@current, @reserve, lineup)
    :between => Step { ..self, stage: :after(failure) }
    :after(_) => none
  }
}

// How many launches in a row of one version have failed before completing a probation.
pub type Tally { number: Number? = none, failures: Int = 0 }

pub fn Tally.new() -> Tally { Tally {} }

// Counts a failure of the current version. Returns a comparison's first step, if it's time for one.
pub fn Tally.add(edit self, current: Number, lineup: [Number]) -> Step? {
  @failures = if @number == current { @failures + 1 } else { 1 }
  @number = current
  if @failures < failures_before_comparing { return none }
  @failures = 0
  next_reserve(current, current, lineup)
}
