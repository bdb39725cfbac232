// Puts the history into words.
import printf
import time
import unix
import ./comparison { Step }
import ./history { Demotion, Entry, Failure, History, Number, Trial }

// Says what the service did, as in "exited with code 1".
pub fn failure_text(failure: Failure) -> Text {
  match failure {
    :cannot_run(reason) => "couldn't be run ({reason})"
    :exited(code) => "exited with code {code}"
    :killed(number) => if unix.SignalKind.of_number(number) is some(signal) {
      "was killed by SIG{signal.name.upper_ascii()}"
    } else {
      "was killed by signal {number}"
    }
    :never_ready => "wasn't ready in time"
    :went_silent => "stopped reporting its health"
    :unhealthy("") => "said it was unhealthy"
    :unhealthy(status) => "said it was unhealthy ({status})"
  }
}

fn trial_text(trial: Trial) -> Text {
  judge = if trial.judge() is some(number) { "version {number}" } else { "the fallback" }
  match trial.outcome {
    :unfinished => "no result (still running, or cut short)"
    :passed => "passed its probation"
    :failed(failure) => "{failure_text(failure)}; not judged"
    :postponed(failure, judge_failure) =>
      "{failure_text(failure)}; judgment postponed, as {judge} then {failure_text(judge_failure)}"
    :rejected(failure) => "{failure_text(failure)}; rejected, as {judge} then ran well"
  }
}

pub fn demotion_text(demotion: Demotion) -> Text {
  "demoted: {failure_text(demotion.failure)}, while version {demotion.reserve} ran well before and after"
}

// Says why a comparison makes this launch.
pub fn step_text(step: Step) -> Text {
  match step.stage {
    :before => "as a reserve to compare with version {step.current}, which keeps failing"
    :between => "as version {step.reserve} ran well, and an outage may just have ended"
    :after(_) =>
      "as version {step.current} failed again, and is demoted if this one still runs well"
  }
}

pub fn standing_text(saved: History, number: Number, entry: Entry) -> Text {
  trials_left = entry.allowed_trials - entry.trials.size
  match entry.standing() {
    :trusted if saved.current()?.number == number => "trusted, and the one to fall back on"
    :trusted if saved.kept_numbers().has(number) => "trusted, and kept in reserve"
    :trusted => "trusted, and since replaced"
    :rejected => "rejected"
    :demoted => "demoted"
    :withdrawn => "withdrawn"
    :unproven if saved.newest()?.number != number => "unproven, and since replaced"
    :unproven => "unproven, with {trials_left.with_noun("trial", "trials")} left"
  }
}

fn time_text(moment: Moment) -> Text { "{time.format(moment).first_bytes(19)}Z" }

// Lists each version, oldest first, with its standing and the trials that led to it.
pub fn lines(saved: History) -> List<Text> {
  if saved.entries.is_empty() { return ["no version has been submitted"] }
  var listing = List<Text>()
  for index, entry in saved.entries {
    listing.push("version {index + 1} ({entry.name}): {standing_text(saved, index + 1, entry)}")
    listing.push("  {time_text(entry.submitted)}  submitted")
    for earlier_trials, trial in entry.trials {
      listing.push("  {time_text(trial.began)}  trial {earlier_trials + 1}: {trial_text(trial)}")
    }

    if entry.demotion is some(demotion) {
      listing.push("  {time_text(demotion.time)}  {demotion_text(demotion)}")
    }

    if entry.withdrawn is some(moment) { listing.push("  {time_text(moment)}  withdrawn") }
  }

  // File names and the service's own status may hold anything.
  listing.map(line => printf.replace_control_chars(line))
}
