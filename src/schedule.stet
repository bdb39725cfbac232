// Decides when the candidate gets a trial.
import ./history { Entry }

// What the service is doing, from the candidate's side.
pub type Activity =
  | on_trial   // It's running on the candidate.
  | judging    // A trial has just failed, and the current version hasn't finished judging it.
  | comparing  // A comparison is under way.
  | outdated   // It's running on a version that's about to be stopped.
  | settling   // It's running on another version, which hasn't yet completed a probation.
  | healthy    // It's running on another version, which has.
  | down
  | down_for_long  // It isn't running, and the time to wait after a failed trial has passed.

pub fn is_trial_due(candidate: Entry, activity: Activity, has_fallback: Bool) -> Bool {
  claim if result {
    candidate.standing() is :unproven and candidate.trials.size < candidate.allowed_trials
  }

  // A judge is never cut short, and a version with trials left gets one once all is well.
  claim if activity is :judging { not result }
  claim if activity is :healthy { result == candidate.can_be_tried() }

  // Only a first trial calls a comparison off, or goes ahead of a handover to the current version.
  claim if activity is :comparing | :outdated {
    result == (candidate.trials.is_empty() and candidate.withdrawn is none)
  }

  // An outage that the trusted version shares can't use up a failed candidate's last trial.
  claim if has_fallback and has_failed(candidate) and activity is not :healthy and result {
    candidate.trials.size + 1 < candidate.allowed_trials
  }

  if not candidate.can_be_tried() { return false }
  if candidate.trials.is_empty() { return activity is not :judging }
  match activity {
    :on_trial | :judging | :comparing | :outdated => false
    :healthy => true
    :settling | :down => not has_failed(candidate)

    // The candidate may be the very cure for what keeps the trusted version down.
    :down_for_long => not has_failed(candidate)
      or not has_fallback
      or candidate.allowed_trials - candidate.trials.size > 1
  }
}

fn has_failed(candidate: Entry) -> Bool {
  claim if candidate.standing() is :unproven and candidate.trials.last() is some(latest) {
    result == (latest.outcome is not :unfinished)
  }

  candidate.trials.last()?.outcome is some(:failed(_) | :postponed(_, _))
}
