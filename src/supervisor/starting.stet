// Launches the service, for a trial or on a trusted version.
part of supervisor

fn Supervisor.start_trial_if_due(edit self) {
  // Starting a launch gives no verdict, and one that can't be made leaves no new purpose behind.
  claim @backlog.finding == old @backlog.finding or has_no_verdict(@backlog.finding)
  claim if @launch is none {
    @purpose is :routine or (old @launch is none and @purpose == old @purpose)
  }

  claim if (old self).is_in_step() { @is_in_step() }

  newest = @store.history.newest() else return
  entry = @store.history.entries[newest.number - 1]
  has_fallback = @store.history.current() is not none
  if schedule.is_trial_due(entry, @activity(newest.number), has_fallback) {
    @start_trial(newest) catch e { @hold_trials("{e}") }
  }
}

fn Supervisor.activity(self, candidate: Number) -> schedule.Activity {
  if @purpose is :judge(suspect) and not @store.history.is_withdrawn(suspect.trial.number) {
    return :judging
  }

  if @purpose is :compare(_) { return :comparing }
  launch = @launch else {
    return if Clock.monotonic() < @pacing.retry_at { :down } else { :down_for_long }
  }

  if @is_outdated(launch) {
    :outdated
  } else if launch.service.number == candidate {
    :on_trial
  } else if launch.is_proven {
    :healthy
  } else {
    :settling
  }
}

fn Supervisor.start_trial(edit self, candidate: Version) {
  // Each launch for a trial follows a count of its own.
  claim before Supervisor.start(_, number, _, purpose) {
    last Store.count_trial(_, number) returned some(trial) and purpose == :trial(trial)
  }

  claim Supervisor.start.calls.size <= 1
  claim before Supervisor.start(_, number, file, _) {
    number == candidate.number
      and last WorkingCopies.prepare(_, candidate) returned prepared
      and file == prepared
  }

  settings_file = @copies.prepare(candidate)
  trial = @store.count_trial(candidate.number) else return  // A newer version has just arrived.
  @call_off_comparison()
  if trial.ordinal == 1 { @tally = Tally.new() }

  // If it's withdrawn, the current version follows with no pause.
  @pacing.allow_restart(Clock.monotonic())
  @stop()
  @purpose = :routine
  @remove_old_copies(candidate.number)
  @heed_withdrawals()
  if @store.history.rules_out(candidate.number) { return }

  entry = @store.history.entries[candidate.number - 1]
  log.version(candidate.number, "is starting trial {trial.ordinal} of {entry.allowed_trials}")
  @start(candidate.number, settings_file, :trial(trial))
}

fn Supervisor.remove_old_copies(self, candidate: Number) {
  @copies.keep_only(@store.history.kept_numbers() + [candidate]) catch e {
    Log.line("probation: old working copies can't be removed: {e}")
  }
}

fn Supervisor.start_trusted_if_due(edit self) {
  // It starts the current version, or the one that a comparison asks for.
  claim before Supervisor.start(_, number, _, purpose) {
    lineup = (old self).lineup()
    if purpose is :compare(step) {
      number == step.number() and lineup.has(number)
    } else {
      lineup.first() == number
    }
  }

  claim before Supervisor.start(_, number, file, _) {
    last WorkingCopies.prepare_anywhere(_, version) returned prepared
      and (old @store.history).kept(number) == version
      and file == prepared
  }

  // Starting a launch gives no verdict, and one that can't be made leaves no new purpose behind.
  claim @backlog.finding == old @backlog.finding or has_no_verdict(@backlog.finding)
  claim if @launch is none {
    @purpose is :routine or (old @launch is none and @purpose == old @purpose)
  }

  claim if (old self).is_in_step() { @is_in_step() }

  // Once it's time, only the want of a working copy stops it, and not a history that can't be
  // saved.
  claim never uses record_files.save
  claim if old @launch is none and old @store.history.current() is not none {
    Supervisor.start called
      or WorkingCopies.prepare_anywhere failed _
      or any Clock.monotonic returned now { now < old @pacing.restart_at }
  }

  if @launch is not none or Clock.monotonic() < @pacing.restart_at { return }
  lineup = @lineup()
  current = lineup.first() else return
  if @purpose is :compare(step) and not step.fits(lineup) { @call_off_comparison() }
  purpose = @purpose
  (number, reason) = match purpose {
    :compare(step) => (step.number(), report.step_text(step))
    else => (current, "as the trusted version")
  }

  log.version(number, "is starting, {reason}")
  prove @store.history.kept(number) is not none  // So the next line never panics.
  version = @store.history.kept(number) else panic("a version in the lineup has its settings")
  settings_file = @copies.prepare_anywhere(version) catch e {
    return @handle_failure(number, purpose, :cannot_run(e.unquoted()))
  }

  @start(number, settings_file, purpose)
}

fn Supervisor.start(edit self, number: Number, settings_file: Str, purpose: Purpose) {
  proved require @launch is none  // An earlier launch may hold a device or a port.
  claim Service.start.calls.size <= 1
  claim before Service.start(_, _, launched, file, given) {
    launched == number and file == settings_file and given == purpose
  }

  if is_stopping() { return }
  started = Service.start(@program, @takeover, number, settings_file, purpose) catch e {
    return @handle_failure(number, purpose, :cannot_run(e.reason))
  }

  @launch = Launch.new(started)
  @purpose = purpose
}
