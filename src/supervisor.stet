// The loop that keeps the service running, and puts each new version on trial.
part supervisor/starting, supervisor/watching, supervisor/stopping, supervisor/evidence

import tasks
import ./backlog { Backlog, Finding }
import ./comparison { Step, Tally }
import ./history { Demotion, Failure, Number, Outcome, TrialId, Version }
import ./launch { Launch }
import ./leftovers { Takeover }
import ./log
import ./memory
import ./pacing { Pacing }
import ./patrol
import ./purpose { Purpose, Suspect }
import ./record_files
import ./repairs
import ./report
import ./schedule
import ./service { Program, Service }
import ./store { Store }
import ./turn
import ./working_copy { WorkingCopies }

// How often it looks for something to do.
const tick = 1s

// How long it has for the disk as it shuts down, however long ago it was asked to.
const last_save_time = 5s

type Supervisor {
  program: read Program,
  takeover: read Takeover,

  store: Store,
  backlog: Backlog = Backlog {},
  copies: WorkingCopies,
  repair_at: MonotonicTime = MonotonicTime.distant_past(),

  launch: Launch? = none,
  // What the launch has yet to decide, or with none running, what the next one will.
  purpose: Purpose = :routine,
  pacing: Pacing,
  tally: Tally = Tally.new(),
  last_lineup: List<Number> = [],  // As of the last look for withdrawals.
}

// Keeps the service running until the task is canceled.
pub fn run(take store: Store, program: Program, takeover: Takeover, retry_after: Duration) {
  // The service is only launched on a trusted version, or for a trial.
  claim never uses Service.start except [Supervisor.start]
  claim never uses Supervisor.start except [Supervisor.start_trial, Supervisor.start_trusted_if_due]

  // Every launch is held to the limits that were asked for.
  claim before Service.start(launched, _, _, _, _) { launched.limits == program.limits }

  // A version passes only by the launch for that trial, and is rejected only by that trial's judge.
  claim before Store.record(_, trial, outcome, judge) {
    is_earned(Finding { trial, outcome, judge })
  }

  // No version is launched once the wrapper has read its withdrawal.
  claim before Supervisor.start(it, number, _, _) { not it.store.history.is_withdrawn(number) }

  // A version is demoted only by the last launch of its comparison.
  claim before Store.demote(_, number, demotion) { is_deserved(number, demotion) }

  // A trial is launched on the version that it was counted for, and a judge directly follows the
  // failure that it judges. A comparison's last launch directly follows a failure of the current
  // version, whose launch directly followed a probation of that same reserve.
  claim before Service.start(_, _, number, _, purpose) {
    match purpose {
      :trial(trial) =>
        trial.number == number and last Store.count_trial(_, number) returned some(trial)
      :compare(step) => is_called_for(purpose)
        and number == if step.stage is :between { step.current } else { step.reserve }
      :judge(_) | :routine => is_called_for(purpose)
    }
  }

  pacing = Pacing.new(Clock.monotonic(), retry_after, store.history.current() is not none)
  copies = WorkingCopies.new(store.folder)
  var supervisor = Supervisor { store, copies, program, takeover, pacing }
  if supervisor.store.history.entries.is_empty() {
    Log.line("probation: waiting for a version to be submitted")
  }

  while not is_stopping() {
    invariant if supervisor.backlog.finding is some(finding) { is_earned(finding) }
    invariant every (number, demotion) in supervisor.backlog.demotions {
      is_deserved(number, demotion)
    }

    invariant supervisor.is_in_step()
    invariant if supervisor.launch is none { is_called_for(supervisor.purpose) }

    if supervisor.tend_files() { supervisor.start_trial_if_due() }
    supervisor.stop_if_outdated()
    if supervisor.launch is none { supervisor.heed_withdrawals() }
    supervisor.start_trusted_if_due()
    supervisor.watch_launch()
  }

  supervisor.shut_down()
}

// The verdicts are saved first, in case the wrapper is killed while the service takes its time.
fn Supervisor.shut_down(edit self) {
  tasks.uncanceled(last_save_time, () => {
    @backlog.save_demotions(edit @store) catch e { Log.line("probation: a demotion is lost: {e}") }
    @backlog.save_outcome(edit @store) catch e {
      Log.line("probation: the latest trial's outcome is lost: {e}")
    }

    @copies.free_memory() catch e { Log.line("probation: a working copy is left behind: {e}") }
  })

  @stop()
}

// Whether the wrapper has been asked to stop. Claims can ask about this, but not about `tasks`.
fn is_stopping() -> Bool { tasks.is_canceled() }

// Reads the history, saves what's waiting, and makes any repairs. Returns whether all that's done,
// which it has to be before a trial starts.
fn Supervisor.tend_files(edit self) -> Bool {
  claim @backlog.finding == old @backlog.finding or @backlog.finding is none
  claim every waiting in @backlog.demotions { (old @backlog.demotions).has(waiting) }

  if Clock.monotonic() < @pacing.disk_retry_at { return false }
  {
    @store.refresh()
    if @is_ruled_out() { return false }  // A save may be slow, so the service is stopped first.
    @store.mend()

    // Demotions come first, or a promotion could drop a reserve to keep a demoted version.
    @backlog.save_demotions(edit @store)
    @backlog.save_outcome(edit @store)
    @repair_if_due()
    true
  } catch e {
    @hold_trials("{e}")
    false
  }
}

// After trouble with the disk, the service carries on with what's known already.
fn Supervisor.hold_trials(edit self, reason: LogLine) {
  if not is_stopping() { Log.line("probation: trials are on hold: {reason}") }
  @pacing.rest_disk(Clock.monotonic())
}

fn Supervisor.repair_if_due(edit self) {
  if Clock.monotonic() < @repair_at { return }
  @repair_at = patrol.next_after_reading(repairs.make_for_wrapper(@store, @copies))
}

// The trusted versions that can be launched, newest first.
fn Supervisor.lineup(self) -> List<Number> { @backlog.lineup(@store.history) }
