// Why the service is launched.
import ./comparison
import ./history { Failure, TrialId }

// A trial that has just failed. This isn't saved, since after a reboot the surroundings may no
// longer be those that it met.
pub data Suspect { trial: TrialId, failure: Failure }

// What a launch's probation will decide.
pub type Purpose =
  | trial(TrialId)
  // The current version runs in its place, to see whether the settings were at fault.
  | judge(Suspect)
  | compare(comparison.Step)
  | routine  // The current version runs, and nothing depends on it.
