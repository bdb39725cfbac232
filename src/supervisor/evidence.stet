// The terms of the supervisor's claims, which say what has to have been seen before it may act.
part of supervisor

// The purpose is one that the running launch can serve.
spec fn Supervisor.is_in_step(self) -> Bool {
  @launch is not some(launch) or launch.can_serve(@purpose)
}

// A launch with this purpose was seen to complete its probation.
spec fn has_passed(purpose: Purpose) -> Bool {
  any Service.watch_for(launched, _) returned :proven { launched.purpose == purpose }
}

// Whether the launches so far bear out this verdict.
spec fn is_earned(finding: Finding) -> Bool {
  match finding.outcome {
    :passed => has_passed(:trial(finding.trial))
    :rejected(failure) => any Service.watch_for(launched, _) returned :proven {
      launched.purpose == :judge(Suspect { trial: finding.trial, failure })
        and launched.number == finding.judge
    }
    :unfinished | :failed(_) | :postponed(_, _) => true
  }
}

// The same reserve completed a second probation, after this very failure of the demoted version.
spec fn is_deserved(number: Number, demotion: Demotion) -> Bool {
  demotion.reserve < number and has_passed(:compare(Step {
    current: number,
    reserve: demotion.reserve,
    stage: :after(demotion.failure),
  }))
}

// The last thing that was seen of the service was this failure, which was its own, in a launch with
// this purpose.
spec fn has_just_failed(purpose: Purpose, failure: Failure) -> Bool {
  failure is not :cannot_run(_)
    and last Service.watch_for(launched, _) returned :failed(seen)
    and seen == failure
    and launched.purpose == purpose
}

// Whether the last thing that was seen of the service calls for this launch of a trusted version.
spec fn is_called_for(purpose: Purpose) -> Bool {
  match purpose {
    :trial(_) => false
    :judge(suspect) => has_just_failed(:trial(suspect.trial), suspect.failure)
    :compare(step) => match step.stage {
      :before => true
      :between => last Service.watch_for(launched, _) returned :proven
        and launched.purpose == :compare(Step { ..step, stage: :before })
      :after(failure) => has_just_failed(:compare(Step { ..step, stage: :between }), failure)
    }
    :routine => true
  }
}

// Whether what's waiting to be saved is neither `passed` nor `rejected`.
spec fn has_no_verdict(finding: Finding?) -> Bool {
  finding?.outcome is not some(:passed | :rejected(_))
}
