// Watches a launch, and decides what follows from its success or failure.
part of supervisor

fn Supervisor.watch_launch(edit self) {
  proved require @is_in_step()
  claim before Supervisor.handle_success(_, _, _) { last Service.watch_for returned :proven }

  // Each failure is handled, and counts against the trial or the judgment that's still open, unless
  // the launch was due to be stopped.
  claim not Service.watch_for returned :failed(_)
    or Supervisor.handle_failure called
    or (@launch is some(kept) and @is_outdated(kept))

  // A withdrawn version neither passes, fails nor judges.
  claim before Supervisor.handle_success(it, number, _) {
    not it.store.history.is_withdrawn(number)
  }

  claim before Supervisor.handle_failure(it, number, _, _) {
    not it.store.history.is_withdrawn(number)
  }

  claim before Supervisor.handle_failure(_, _, purpose, failure) {
    last Service.watch_for returned :failed(failure)
      and old @launch is some(was)
      and (was.is_proven
        or purpose == was.service.purpose
        or (was.service.purpose is :compare(_) and purpose is :routine))
  }

  claim if @backlog.finding != old @backlog.finding and @backlog.finding is some(finding) {
    is_earned(finding)
  }

  claim if old @launch is none {
    Service.watch_for never called and @launch is none and @purpose == old @purpose
  } else if @launch is none {
    is_called_for(@purpose)
  }

  claim @is_in_step()

  claim @backlog.demotions == old @backlog.demotions
    or (@backlog.demotions.last() is some((number, demotion))
      and @backlog.demotions == old @backlog.demotions + [(number, demotion)]
      and is_deserved(number, demotion))

  edit watched = @launch else {
    _ = tasks.sleep(tick)
    return
  }

  condition = watched.service.watch_for(tick)
  watched.log_doubts()
  @heed_withdrawals()
  if @launch is some(launch) and @is_outdated(launch) { return }
  edit launch = @launch else return
  (number, purpose) = (launch.service.number, @purpose)
  match condition {
    :settling => {}
    :proven => if not replace(edit launch.is_proven, true) { @handle_success(number, purpose) }
    :failed(failure) => @handle_failure(number, purpose, failure)
  }
}

fn Supervisor.handle_success(edit self, number: Number, purpose: Purpose) {
  claim if purpose is :compare(step) and step.stage is :after(failure) {
    last Clock.now returned time
      and @backlog.demotions
        == old @backlog.demotions
          + [(step.current, Demotion { time, failure, reserve: step.reserve })]
  } else {
    @backlog.demotions == old @backlog.demotions
  }

  claim if purpose is :trial(trial) { @backlog.finding == Finding { trial, outcome: :passed } }
  claim if purpose is :judge(suspect) {
    @backlog.finding
      == Finding { trial: suspect.trial, outcome: :rejected(suspect.failure), judge: number }
  }

  log.version(number, "has been healthy for a whole probation")
  @purpose = :routine
  match purpose {
    :trial(trial) => @backlog.finding = Finding { trial, outcome: :passed }
    :judge(Suspect { trial, failure }) => @backlog.finding = Finding {
      trial,
      outcome: :rejected(failure),
      judge: number,
    }
    :compare(step) => match step.stage {
      :before => {
        @stop()
        @purpose = :compare(Step { ..step, stage: :between })
        return
      }
      :between => log.version(number, "has recovered, so nothing is held against it")
      :after(failure) => {
        demotion = Demotion { time: Clock.now(), failure, reserve: step.reserve }
        log.version(step.current, "is {report.demotion_text(demotion)}")
        @backlog.demotions.push((step.current, demotion))
      }
    }
    :routine => {}
  }

  @pacing.reset_pause()
  @tally = Tally.new()
}

fn Supervisor.handle_failure(edit self, number: Number, purpose: Purpose, failure: Failure) {
  // A failure by itself gives no verdict, for or against.
  claim @backlog.finding == old @backlog.finding
    or @backlog.finding?.outcome is some(:failed(_) | :postponed(_, _))

  // A failed trial gives way to the trusted version with no pause. If that fails too, the judgment
  // is postponed.
  claim is_stopping returned true
    or (@launch is none and match purpose {
      :trial(trial) => @backlog.finding == Finding { trial, outcome: :failed(failure) }
        and last Clock.monotonic returned now
        and @pacing.restart_at == now
      :judge(suspect) => @backlog.finding == Finding {
        trial: suspect.trial,
        outcome: :postponed(suspect.failure, failure),
        judge: number,
      }
      :compare(_) | :routine => @backlog.finding == old @backlog.finding
    })

  if is_stopping() { return }  // The request to stop may be what caused it.
  log.version(number, report.failure_text(failure))
  was_proven = @launch is some(launch) and launch.is_proven
  @stop()

  // The wrapper's own trouble says nothing about the settings.
  is_own_trouble = failure is :cannot_run(_)
  if is_own_trouble {
    @tally = Tally.new()
    @call_off_comparison()
  }

  @purpose = :routine
  now = Clock.monotonic()
  @pacing.allow_restart(now)
  match purpose {
    :trial(trial) => {
      @pacing.delay_retry(now)
      if @store.history.current() is not none and not is_own_trouble {
        @purpose = :judge(Suspect { trial, failure })
      }

      @backlog.finding = Finding { trial, outcome: :failed(failure) }
    }
    :compare(step) => {
      following = step.after_failure(failure, @lineup())
      if following is none and not is_own_trouble {
        log.version(
          step.current,
          "stays, as its reserves fail too, so the surroundings are suspected",
        )
      }

      @compare_or_pause(following)
    }
    :judge(_) | :routine => {
      if purpose is :judge(suspect) {
        outcome = Outcome.postponed(suspect.failure, failure)
        @backlog.finding = Finding { trial: suspect.trial, outcome, judge: number }
      }

      @compare_or_pause(
        if was_proven or is_own_trouble { none } else { @tally.add(number, @lineup()) }
      )
    }
  }
}

// A comparison's launches follow with no pause, and don't lengthen the current version's.
fn Supervisor.compare_or_pause(edit self, following: Step?) {
  if following is some(step) { @purpose = :compare(step) } else { @pacing.delay_restart() }
}
