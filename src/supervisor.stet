// The loop that keeps the service running, and puts each new version on trial.
import system
import tasks
import ./history { Failure, Number, Version }
import ./report
import ./service { Program, Service }
import ./store { Store }
import ./working_copy

// How often it looks for something to do.
const tick = 1s

// A trusted version that fails is restarted after a pause, which doubles each time.
const shortest_pause = 1s
const longest_pause = 1m

type Launch { service: Service, number: Number, is_trial: Bool }

type Supervisor {
  store: Store,
  program: Program,
  launch: Launch? = none,
  restart_at: MonotonicTime,
  pause: Duration = shortest_pause,
}

// Keeps the service running until the task is canceled.
pub fn run(take store: Store, take program: Program) {
  var supervisor = Supervisor { store, program, restart_at: Clock.monotonic() }
  while not tasks.is_canceled() {
    supervisor.start_trial_if_due()
    supervisor.start_trusted_if_due()
    supervisor.watch()
  }

  supervisor.stop()
}

fn log(number: Number, event: Str) {
  Log.line("probation: version {number} {system.unquoted_line(event)}")
}

fn Supervisor.start_trial_if_due(edit self) {
  candidate = @store.history.candidate else return
  entry = @store.history.entries[candidate.number - 1]
  is_untested = entry.trials.last()?.outcome is none | some(:unfinished)
  if @launch is none and entry.can_be_tried() and is_untested { @start_trial(candidate) }
}

fn Supervisor.start_trial(edit self, candidate: Version) {
  settings_file = working_copy.prepare(@store.folder, candidate)
  if not @store.count_trial(candidate.number) { return }  // A newer version has just arrived.
  @stop()
  @remove_old_copies(candidate.number)

  entry = @store.history.entries[candidate.number - 1]
  log(candidate.number, "is starting trial {entry.trials.size} of {entry.allowed_trials}")
  @start(candidate.number, settings_file, is_trial: true)
}

fn Supervisor.remove_old_copies(self, candidate: Number) {
  var needed: List<Number> = [candidate]
  if @store.history.trusted is some(trusted) { needed.push(trusted.number) }
  working_copy.keep_only(@store.folder, needed) catch e {
    Log.line("probation: old working copies can't be removed: {e}")
  }
}

fn Supervisor.start_trusted_if_due(edit self) {
  if @launch is not none or Clock.monotonic() < @restart_at { return }
  trusted = @store.history.trusted else return
  log(trusted.number, "is starting, as the trusted version")
  settings_file = working_copy.prepare(@store.folder, trusted) catch e {
    return @handle_failure(trusted.number, false, :cannot_run(e.unquoted()))
  }

  @start(trusted.number, settings_file, is_trial: false)
}

fn Supervisor.start(edit self, number: Number, settings_file: Str, is_trial: Bool) {
  if tasks.is_canceled() { return }
  started = Service.start(@program, number, settings_file) catch e {
    return @handle_failure(number, is_trial, :cannot_run(e.reason))
  }

  @launch = Launch { service: started, number, is_trial }
}

fn Supervisor.stop(edit self) {
  Launch { service: running, .. } = @launch.take() else return
  running.stop(@program.grace)
}

fn Supervisor.watch(edit self) {
  edit launch = @launch else {
    _ = tasks.sleep(tick)
    return
  }

  (number, is_trial) = (launch.number, launch.is_trial)
  match launch.service.watch(tick) {
    :settling => {}
    :proven => {
      launch.is_trial = false
      @pause = shortest_pause
      if is_trial {
        @store.record(number, :passed)
        log(number, "passed its probation")
      }
    }
    :failed(failure) => @handle_failure(number, is_trial, failure)
  }
}

fn Supervisor.handle_failure(edit self, number: Number, is_trial: Bool, failure: Failure) {
  if tasks.is_canceled() { return }  // The request to stop may be what caused it.
  log(number, report.failure_text(failure))
  @stop()
  if is_trial {
    @store.record(number, :failed(failure))
    @restart_at = Clock.monotonic()
  } else {
    @restart_at = Clock.monotonic() + @pause
    @pause = min(@pause * 2, longest_pause)
  }
}
