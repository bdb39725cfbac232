// The loop that keeps the service running, and puts each new version on trial.
import tasks
import ./backlog { Backlog, Finding }
import ./comparison { Step, Tally }
import ./history { Demotion, Failure, Number, Outcome, TrialId, Version }
import ./launch { Launch }
import ./log
import ./memory
import ./pacing { Pacing }
import ./patrol
import ./purpose { Purpose, Suspect }
import ./report
import ./schedule
import ./service { Program, Service }
import ./store { Store }
import ./working_copy { WorkingCopies }

// How often it looks for something to do.
const tick = 1s

// How long it has for the disk as it shuts down, however long ago it was asked to.
const last_save_time = 5s

type Supervisor {
  store: Store,
  copies: WorkingCopies,
  program: read Program,
  pacing: Pacing,
  launch: Launch? = none,
  // What the launch has yet to decide, or with none running, what the next one will.
  purpose: Purpose = :routine,
  tally: Tally = Tally.new(),
  last_lineup: List<Number> = [],  // As of the last look for withdrawals.
  backlog: Backlog = Backlog {},
  mend_files_at: MonotonicTime = MonotonicTime.distant_past(),
}

spec fn Supervisor.is_in_step(self) -> Bool {
  @launch is not some(launch) or launch.can_serve(@purpose)
}

// A launch with this purpose was seen to complete its probation.
spec fn has_passed(purpose: Purpose) -> Bool {
  any Service.watch(launched, _) returned :proven { launched.purpose == purpose }
}

// Whether the launches so far bear out this verdict.
spec fn is_earned(finding: Finding) -> Bool {
  match finding.outcome {
    :passed => has_passed(:trial(finding.trial))
    :rejected(failure) => any Service.watch(launched, _) returned :proven {
      launched.purpose == :check(Suspect { trial: finding.trial, failure })
        and launched.number == finding.judge
    }
    :unfinished | :failed(_) | :postponed(_, _) => true
  }
}

// The same reserve completed a second probation, after this very failure of the demoted version.
spec fn is_deserved(number: Number, demotion: Demotion) -> Bool {
  demotion.reserve < number and has_passed(:compare(Step {
    current: number,
    reserve: demotion.reserve,
    stage: :after(demotion.failure),
  }))
}

// The last thing that was seen of the service was this failure, which was its own, in a launch with
// this purpose.
spec fn has_just_failed(purpose: Purpose, failure: Failure) -> Bool {
  failure is not :cannot_run(_)
    and last Service.watch(launched, _) returned :failed(seen)
    and seen == failure
    and launched.purpose == purpose
}

// Whether the last thing that was seen of the service calls for this launch of a trusted version.
spec fn is_called_for(purpose: Purpose) -> Bool {
  match purpose {
    :trial(_) => false
    :check(suspect) => has_just_failed(:trial(suspect.trial), suspect.failure)
    :compare(step) => match step.stage {
      :before => true
      :between => last Service.watch(launched, _) returned :proven
        and launched.purpose == :compare(Step { ..step, stage: :before })
      :after(failure) => has_just_failed(:compare(Step { ..step, stage: :between }), failure)
    }
    :routine => true
  }
}

// Whether what's waiting to be saved is neither `passed` nor `rejected`.
spec fn has_no_verdict(finding: Finding?) -> Bool {
  finding?.outcome is not some(:passed | :rejected(_))
}

// Keeps the service running until the task is canceled.
pub fn run(take store: Store, program: Program, retry_after: Duration) {
  // The service is only launched on a trusted version, or for a trial.
  claim never uses Service.start except [Supervisor.start]
  claim never uses Supervisor.start except [Supervisor.start_trial, Supervisor.start_trusted_if_due]

  // Every launch is held to the limits that were asked for.
  claim before Service.start(launched, _, _, _) { launched.limits == program.limits }

  // A version passes only by the launch for that trial, and is rejected only by that trial's check.
  claim before Store.record(_, trial, outcome, judge) {
    is_earned(Finding { trial, outcome, judge })
  }

  // No version is launched once the wrapper has read its withdrawal.
  claim before Supervisor.start(it, number, _, _) { not it.store.history.is_withdrawn(number) }

  // A version is demoted only by the last launch of its comparison.
  claim before Store.demote(_, number, demotion) { is_deserved(number, demotion) }

  // A trial is launched on the version that it was counted for, and a check directly follows the
  // failure that it judges. A comparison's last launch directly follows a failure of the current
  // version, whose launch directly followed a probation of that same reserve.
  claim before Service.start(_, number, _, purpose) {
    match purpose {
      :trial(trial) =>
        trial.number == number and last Store.count_trial(_, number) returned some(trial)
      :compare(step) => is_called_for(purpose)
        and number == if step.stage is :between { step.current } else { step.reserve }
      :check(_) | :routine => is_called_for(purpose)
    }
  }

  pacing = Pacing.new(Clock.monotonic(), retry_after, store.history.trusted is not none)
  copies = WorkingCopies.new(store.folder)
  var supervisor = Supervisor { store, copies, program, pacing }
  if supervisor.store.history.entries.is_empty() {
    Log.line("probation: waiting for a version to be submitted")
  }

  while not is_stopping() {
    invariant if supervisor.backlog.finding is some(finding) { is_earned(finding) }
    invariant every (number, demotion) in supervisor.backlog.demotions {
      is_deserved(number, demotion)
    }

    invariant supervisor.is_in_step()
    invariant if supervisor.launch is none { is_called_for(supervisor.purpose) }

    if supervisor.tend_files() { supervisor.start_trial_if_due() }
    supervisor.stop_if_outdated()
    if supervisor.launch is none { supervisor.heed_withdrawals() }
    supervisor.start_trusted_if_due()
    supervisor.watch()
  }

  supervisor.shut_down()
}

// The verdicts are saved first, in case the wrapper is killed while the service takes its time.
fn Supervisor.shut_down(edit self) {
  tasks.uncanceled(last_save_time, () => {
    @backlog.save_demotions(edit @store) catch e { Log.line("probation: a demotion is lost: {e}") }
    @backlog.save_outcome(edit @store) catch e {
      Log.line("probation: the latest trial's outcome is lost: {e}")
    }

    @copies.free_memory() catch e { Log.line("probation: a working copy is left behind: {e}") }
  })

  @stop()
}

// Whether the wrapper has been asked to stop. Claims can ask about this, but not about `tasks`.
fn is_stopping() -> Bool { tasks.is_canceled() }

// Ends a comparison, if one is under way. That leaves the service running, since it may be on the
// version that's current by now.
fn Supervisor.call_off_comparison(edit self) {
  :compare(step) = @purpose else return
  log.version(step.current, "is no longer being compared with its reserves")
  @purpose = :routine
}

// Reads the history, saves what's waiting, and makes any repairs. Returns whether all that's done,
// which it has to be before a trial starts.
fn Supervisor.tend_files(edit self) -> Bool {
  claim @backlog.finding == old @backlog.finding or @backlog.finding is none
  claim every waiting in @backlog.demotions { (old @backlog.demotions).has(waiting) }

  if Clock.monotonic() < @pacing.disk_retry_at { return false }
  {
    @store.refresh()
    if @is_ruled_out() { return false }  // A save may be slow, so the service is stopped first.
    @store.mend()

    // Demotions come first, or a promotion could drop a reserve to keep a demoted version.
    @backlog.save_demotions(edit @store)
    @backlog.save_outcome(edit @store)
    @mend_files_if_due()
    true
  } catch e {
    @hold_trials("{e}")
    false
  }
}

// After trouble with the disk, the service carries on with what's known already.
fn Supervisor.hold_trials(edit self, reason: LogLine) {
  if not is_stopping() { Log.line("probation: trials are on hold: {reason}") }
  @pacing.rest_disk(Clock.monotonic())
}

// Looks for withdrawals, even while trials are on hold. That's done just before each launch, since
// stopping the last one may have been slow, and before anything is concluded from a launch.
fn Supervisor.heed_withdrawals(edit self) {
  claim @purpose == old @purpose or (old @purpose is :compare(_) and @purpose is :routine)

  @store.catch_up() catch _ {}  // `tend_files` tries again, and logs it.
  earlier = replace(edit @last_lineup, @lineup())
  if not earlier.any(number => @store.history.is_withdrawn(number)) { return }

  @tally = Tally.new()
  @call_off_comparison()
  if @store.history.is_withdrawn(earlier[0]) {
    @pacing.reset_pause()
    @pacing.allow_restart(Clock.monotonic())
  }
}

// Whether the service is running on a version that a withdrawal has ruled out.
fn Supervisor.is_ruled_out(self) -> Bool {
  @launch is some(launch) and @store.history.rules_out(launch.service.number)
}

fn Supervisor.mend_files_if_due(edit self) {
  if Clock.monotonic() < @mend_files_at { return }
  @store.record_memory(memory.own())
  @store.mend_lock()
  service.mend_lock(@store.folder)
  @mend_files_at = patrol.next_after_reading(@copies.mend(@store.history))
}

// The trusted versions that can be launched, newest first.
fn Supervisor.lineup(self) -> List<Number> { @backlog.lineup(@store.history) }

// A demotion, or a promotion that's saved late, may find the service on a version that's older than
// the current one, or in a comparison that's about such a version. A withdrawal may rule out the
// version itself.
fn Supervisor.is_outdated(self, launch: Launch) -> Bool {
  if @store.history.rules_out(launch.service.number) { return true }
  number = if @purpose is :compare(step) { step.current } else { launch.service.number }
  @lineup().first() is some(current) and number < current
}

fn Supervisor.stop_if_outdated(edit self) {
  launch = @launch else return
  if not @is_outdated(launch) { return }
  number = launch.service.number
  @call_off_comparison()
  if @is_ruled_out() { log.version(number, "is being stopped, after a withdrawal") }
  @stop()
  @purpose = :routine
}

fn Supervisor.start_trial_if_due(edit self) {
  claim @backlog.finding == old @backlog.finding or has_no_verdict(@backlog.finding)
  claim if @launch is none {
    @purpose is :routine or (old @launch is none and @purpose == old @purpose)
  }

  claim if (old self).is_in_step() { @is_in_step() }

  candidate = @store.history.candidate else return
  entry = @store.history.entries[candidate.number - 1]
  has_fallback = @store.history.trusted is not none
  if schedule.is_trial_due(entry, @activity(candidate.number), has_fallback) {
    @start_trial(candidate) catch e { @hold_trials("{e}") }
  }
}

fn Supervisor.activity(self, candidate: Number) -> schedule.Activity {
  if @purpose is :check(suspect) and not @store.history.is_withdrawn(suspect.trial.number) {
    return :checking
  }

  if @purpose is :compare(_) { return :comparing }
  launch = @launch else {
    return if Clock.monotonic() < @pacing.retry_at { :down } else { :down_for_long }
  }

  if @is_outdated(launch) {
    :outdated
  } else if launch.service.number == candidate {
    :on_trial
  } else if launch.is_proven {
    :healthy
  } else {
    :settling
  }
}

fn Supervisor.start_trial(edit self, candidate: Version) {
  // Each launch for a trial follows a count of its own.
  claim before Supervisor.start(_, number, _, purpose) {
    last Store.count_trial(_, number) returned some(trial) and purpose == :trial(trial)
  }

  claim Supervisor.start.calls.size <= 1
  claim before Supervisor.start(_, number, file, _) {
    number == candidate.number
      and last WorkingCopies.prepare(_, candidate) returned prepared
      and file == prepared
  }

  settings_file = @copies.prepare(candidate)
  trial = @store.count_trial(candidate.number) else return  // A newer version has just arrived.
  @call_off_comparison()
  if trial.ordinal == 1 { @tally = Tally.new() }

  // If it's withdrawn, the current version follows with no pause.
  @pacing.allow_restart(Clock.monotonic())
  @stop()
  @purpose = :routine
  @remove_old_copies(candidate.number)
  @heed_withdrawals()
  if @store.history.rules_out(candidate.number) { return }

  entry = @store.history.entries[candidate.number - 1]
  log.version(candidate.number, "is starting trial {trial.ordinal} of {entry.allowed_trials}")
  @start(candidate.number, settings_file, :trial(trial))
}

fn Supervisor.remove_old_copies(self, candidate: Number) {
  @copies.keep_only(@store.history.kept_numbers() + [candidate]) catch e {
    Log.line("probation: old working copies can't be removed: {e}")
  }
}

fn Supervisor.start_trusted_if_due(edit self) {
  // It starts the current version, or the one that a comparison asks for.
  claim before Supervisor.start(_, number, _, purpose) {
    lineup = (old self).lineup()
    if purpose is :compare(step) {
      number == step.number() and lineup.has(number)
    } else {
      lineup.first() == number
    }
  }

  claim before Supervisor.start(_, number, file, _) {
    last WorkingCopies.prepare_anywhere(_, version) returned prepared
      and (old @store.history).kept(number) == version
      and file == prepared
  }

  claim @backlog.finding == old @backlog.finding or has_no_verdict(@backlog.finding)
  claim if @launch is none {
    @purpose is :routine or (old @launch is none and @purpose == old @purpose)
  }

  claim if (old self).is_in_step() { @is_in_step() }

  // Once it's time, only the want of a working copy stops it, and not a history that can't be
  // saved.
  claim never uses Store.save
  claim if old @launch is none and old @store.history.trusted is not none {
    Supervisor.start called
      or WorkingCopies.prepare_anywhere failed _
      or any Clock.monotonic returned now { now < old @pacing.restart_at }
  }

  if @launch is not none or Clock.monotonic() < @pacing.restart_at { return }
  lineup = @lineup()
  current = lineup.first() else return
  if @purpose is :compare(step) and not step.fits(lineup) { @call_off_comparison() }
  purpose = @purpose
  (number, reason) = match purpose {
    :compare(step) => (step.number(), report.step_text(step))
    else => (current, "as the trusted version")
  }

  log.version(number, "is starting, {reason}")
  prove @store.history.kept(number) is not none  // So the next line never panics.
  version = @store.history.kept(number) else panic("a version in the lineup has its settings")
  settings_file = @copies.prepare_anywhere(version) catch e {
    return @handle_failure(number, purpose, :cannot_run(e.unquoted()))
  }

  @start(number, settings_file, purpose)
}

fn Supervisor.start(edit self, number: Number, settings_file: Str, purpose: Purpose) {
  proved require @launch is none  // An earlier launch may hold a device or a port.
  claim Service.start.calls.size <= 1
  claim before Service.start(_, launched, file, given) {
    launched == number and file == settings_file and given == purpose
  }

  if is_stopping() { return }
  started = Service.start(@program, number, settings_file, purpose) catch e {
    return @handle_failure(number, purpose, :cannot_run(e.reason))
  }

  @launch = Launch.new(started)
  @purpose = purpose
}

fn Supervisor.stop(edit self) {
  Launch { service: running, .. } = @launch.take() else return
  running.stop(@program.grace)
}

fn Supervisor.watch(edit self) {
  proved require @is_in_step()
  claim before Supervisor.handle_success(_, _, _) { last Service.watch returned :proven }

  // Each failure is handled, and counts against the trial or the check that's still open, unless
  // the launch was due to be stopped.
  claim not Service.watch returned :failed(_)
    or Supervisor.handle_failure called
    or (@launch is some(kept) and @is_outdated(kept))

  // A withdrawn version neither passes, fails nor judges.
  claim before Supervisor.handle_success(it, number, _) {
    not it.store.history.is_withdrawn(number)
  }

  claim before Supervisor.handle_failure(it, number, _, _) {
    not it.store.history.is_withdrawn(number)
  }

  claim before Supervisor.handle_failure(_, _, purpose, failure) {
    last Service.watch returned :failed(failure)
      and old @launch is some(was)
      and (was.is_proven
        or purpose == was.service.purpose
        or (was.service.purpose is :compare(_) and purpose is :routine))
  }

  claim if @backlog.finding != old @backlog.finding and @backlog.finding is some(finding) {
    is_earned(finding)
  }

  claim if old @launch is none {
    Service.watch never called and @launch is none and @purpose == old @purpose
  } else if @launch is none {
    is_called_for(@purpose)
  }

  claim @is_in_step()

  claim @backlog.demotions == old @backlog.demotions
    or (@backlog.demotions.last() is some((number, demotion))
      and @backlog.demotions == old @backlog.demotions + [(number, demotion)]
      and is_deserved(number, demotion))

  edit watched = @launch else {
    _ = tasks.sleep(tick)
    return
  }

  condition = watched.service.watch(tick)
  watched.log_doubts()
  @heed_withdrawals()
  if @launch is some(launch) and @is_outdated(launch) { return }
  edit launch = @launch else return
  (number, purpose) = (launch.service.number, @purpose)
  match condition {
    :settling => {}
    :proven => if not replace(edit launch.is_proven, true) { @handle_success(number, purpose) }
    :failed(failure) => @handle_failure(number, purpose, failure)
  }
}

fn Supervisor.handle_success(edit self, number: Number, purpose: Purpose) {
  claim if purpose is :compare(step) and step.stage is :after(failure) {
    last Clock.now returned time
      and @backlog.demotions
        == old @backlog.demotions
          + [(step.current, Demotion { time, failure, reserve: step.reserve })]
  } else {
    @backlog.demotions == old @backlog.demotions
  }

  claim if purpose is :trial(trial) { @backlog.finding == Finding { trial, outcome: :passed } }
  claim if purpose is :check(suspect) {
    @backlog.finding
      == Finding { trial: suspect.trial, outcome: :rejected(suspect.failure), judge: number }
  }

  log.version(number, "has been healthy for a whole probation")
  @purpose = :routine
  match purpose {
    :trial(trial) => @backlog.finding = Finding { trial, outcome: :passed }
    :check(Suspect { trial, failure }) => @backlog.finding = Finding {
      trial,
      outcome: :rejected(failure),
      judge: number,
    }
    :compare(step) => match step.stage {
      :before => {
        @stop()
        @purpose = :compare(Step { ..step, stage: :between })
        return
      }
      :between => log.version(number, "has recovered, so nothing is held against it")
      :after(failure) => {
        demotion = Demotion { time: Clock.now(), failure, reserve: step.reserve }
        log.version(step.current, "is {report.demotion_text(demotion)}")
        @backlog.demotions.push((step.current, demotion))
      }
    }
    :routine => {}
  }

  @pacing.reset_pause()
  @tally = Tally.new()
}

fn Supervisor.handle_failure(edit self, number: Number, purpose: Purpose, failure: Failure) {
  // A failure by itself gives no verdict, for or against.
  claim @backlog.finding == old @backlog.finding
    or @backlog.finding?.outcome is some(:failed(_) | :postponed(_, _))

  // A failed trial gives way to the trusted version with no pause. If that fails too, the judgment
  // is postponed.
  claim is_stopping returned true
    or (@launch is none and match purpose {
      :trial(trial) => @backlog.finding == Finding { trial, outcome: :failed(failure) }
        and last Clock.monotonic returned now
        and @pacing.restart_at == now
      :check(suspect) => @backlog.finding == Finding {
        trial: suspect.trial,
        outcome: :postponed(suspect.failure, failure),
        judge: number,
      }
      :compare(_) | :routine => @backlog.finding == old @backlog.finding
    })

  if is_stopping() { return }  // The request to stop may be what caused it.
  log.version(number, report.failure_text(failure))
  was_proven = @launch is some(launch) and launch.is_proven
  @stop()

  // The wrapper's own trouble says nothing about the settings.
  is_own_trouble = failure is :cannot_run(_)
  if is_own_trouble {
    @tally = Tally.new()
    @call_off_comparison()
  }

  @purpose = :routine
  now = Clock.monotonic()
  @pacing.allow_restart(now)
  match purpose {
    :trial(trial) => {
      @pacing.delay_retry(now)
      if @store.history.trusted is not none and not is_own_trouble {
        @purpose = :check(Suspect { trial, failure })
      }

      @backlog.finding = Finding { trial, outcome: :failed(failure) }
    }
    :compare(step) => {
      following = step.after_failure(failure, @lineup())
      if following is none and not is_own_trouble {
        log.version(
          step.current,
          "stays, as its reserves fail too, so the surroundings are suspected",
        )
      }

      @compare_or_pause(following)
    }
    :check(_) | :routine => {
      if purpose is :check(suspect) {
        outcome = Outcome.postponed(suspect.failure, failure)
        @backlog.finding = Finding { trial: suspect.trial, outcome, judge: number }
      }

      @compare_or_pause(
        if was_proven or is_own_trouble { none } else { @tally.add(number, @lineup()) }
      )
    }
  }
}

// A comparison's launches follow with no pause, and don't lengthen the current version's.
fn Supervisor.compare_or_pause(edit self, following: Step?) {
  if following is some(step) { @purpose = :compare(step) } else { @pacing.delay_restart() }
}
