// One launch of the service: its processes, and what's known of its health.
import cli
import exec
import net
import sockets
import tasks
import unix
import ./health { Monitor }
import ./history { Failure, Number }
import ./inbox { Inbox }
import ./leftovers { Mark, Takeover }
import ./log
import ./notice { Notice }
import ./purpose { Purpose }

pub data Program {
  name: cli.Setting,
  arguments: List<Text>,
  limits: health.Limits,
  grace: Duration,  // Between SIGTERM and SIGKILL.
}

// Dropping a Service kills it.
pub type Service {
  pub readonly number: Number,
  pub readonly purpose: Purpose,
  child: exec.Child,
  inbox: Inbox,
  monitor: Monitor,
  mark: Mark?,
  ending: Failure? = none,  // A failure that its messages don't show.
}
  claim every method { @number == old @number and @purpose == old @purpose }

  // A launch that has failed stays failed.
  claim every method {
    if old @monitor.failure is not none { @monitor.failure == old @monitor.failure }
  }

  // One that has passed has passed for good.
  claim every method {
    if (old @monitor).is_proven() { @monitor.is_proven() }
  }

pub data CannotRun { reason: Text }

// A bookmark comes back in far less than this, unless the socket has failed.
const bookmark_wait = 1s

fn Program.command(self, settings_file: Str) -> Command {
  exec.any_program(
    @name.setting(),
    @arguments.map(word => word.replace("\{settings}", settings_file)),
  )
}

// Catches a mistyped name before it can use up any trials.
pub fn Program.check_exists(self) {
  exec.check_exists(@command("")) catch e { fail CannotRun { reason: "{e}" } }
}

// A descriptor of the lock for a launch to inherit, at the position that marks it.
fn share_lock(takeover: Takeover) -> net.Conn? {
  match Exec.from_file((try takeover.lock).file, takeover.mark?.position() else 0) {
    :ok(shared) => shared
    :failed(e) => fail CannotRun { reason: "{e}" }
  }
}

pub fn Service.start(
  program: Program,
  takeover: Takeover,
  number: Number,
  settings_file: Str,
  purpose: Purpose,
) -> Service {
  claim if succeeds { result.number == number and result.purpose == purpose }
  claim if succeeds {
    result.monitor.limits == program.limits and not result.monitor.is_proven()
  }

  // It's told of the settings file that was given, in its arguments and in its variables.
  claim before Program.command(_, file) { file == settings_file }
  claim before exec.start(_, options) {
    options.env.any(
      variable => variable.name == "PROBATION_SETTINGS" and variable.value == settings_file
    )
  }

  inbox = Inbox.open() catch e { fail CannotRun { reason: "no socket for its health: {e}" } }
  shared_lock = share_lock(takeover)
  options = exec.Start {
    extra_fds: if shared_lock is some(lock) { [lock.id()] } else { [] },
    output: :inherit,
    error: :inherit,
    // Whatever it starts ends with it, even if the wrapper is killed, so that no leftover process
    // holds a device or a port that the next launch needs.
    group: :tree(0s),
    env: [
      exec.Variable { name: "PROBATION_SETTINGS", value: settings_file },
      exec.Variable { name: "PROBATION_VERSION", value: "{number}" },
      exec.Variable { name: "NOTIFY_SOCKET", value: inbox.address },
      exec.Variable { name: "WATCHDOG_USEC", value: "{program.limits.watchdog.micros()}" },
    ] + if takeover.mark is some(mark) { [mark.variable()] } else { [] },
    // If systemd set this for the wrapper, the service would think the watchdog wasn't its own.
    settings: [exec.unset("WATCHDOG_PID")],
    // It may use sudo or file capabilities, as it could without the wrapper.
    privileges: exec.any_privileges(),
  }

  match exec.start(program.command(settings_file), options) {
    :started(child) => {
      monitor = Monitor.new(program.limits, Clock.monotonic())
      Service { number, purpose, child, inbox, monitor, mark: takeover.mark }
    }
    :not_runnable => fail CannotRun { reason: "it isn't a program" }
    :failed(e) => fail CannotRun { reason: "{e}" }
  }
}

pub fn Service.probation_restarts(self) -> Int { @monitor.restarts }

pub type Condition = settling | proven | failed(Failure)

// Watches the service for about this long, or until it fails or the task is canceled. If it passes
// and then fails, this returns the pass, and the next call returns the failure.
pub fn Service.watch_for(edit self, time: Duration) -> Condition {
  claim if result is :proven { @monitor.is_proven() }
  claim if @monitor.is_proven() and not (old @monitor).is_proven() { result is :proven }
  claim @monitor.limits == old @monitor.limits

  // Every failure that's found is reported, and no other.
  claim match result {
    :failed(failure) => @failure() == failure
    :settling => @failure() is none
    :proven => @failure() is none or not (old @monitor).is_proven()
  }

  was_proven = @monitor.is_proven()
  until = Clock.monotonic() + time
  while @failure() is none {
    @read_waiting_message()
    if @failure() is none { @wait_for_message_or_exit(until) }
    if @ending is some(:exited(_) | :killed(_)) { @read_last_words() }
    if Clock.monotonic() >= until or tasks.is_canceled() { break }
  }

  if @monitor.is_proven() and not was_proven { return :proven }
  if @failure() is some(failure) { return :failed(failure) }
  if was_proven { :proven } else { :settling }
}

// A complaint comes before an exit, which comes before a missed deadline.
fn Service.failure(self) -> Failure? {
  claim (result is none) == (@ending is none and @monitor.failure is none)
  claim result == @ending or result == @monitor.failure
  claim if @monitor.failure is some(:unhealthy(status)) { result == :unhealthy(status) }

  if @monitor.failure is some(:unhealthy(_)) {
    @monitor.failure
  } else {
    @ending else @monitor.failure
  }
}

// Reads what the service sent before it ended. That's no more than the socket holds, however hard
// another process floods it.
fn Service.read_last_words(edit self) {
  @inbox.renew_bookmark()
  give_up = Clock.monotonic() + bookmark_wait
  while @inbox.has_bookmark() and Clock.monotonic() < give_up and not tasks.is_canceled() {
    @read_waiting_message()
  }
}

// The notice is what was just received, or empty if nothing was, and the time is from after that.
spec fn is_latest_reading(notice: Notice, now: MonotonicTime) -> Bool {
  Inbox.receive.calls.size == 1
    and (every Inbox.receive(_) returned received { notice == received })
    and (not Inbox.receive failed _ or notice == Notice {})
    and after Inbox.receive(_) returned _ { last Clock.monotonic returned now }
}

// Places a bookmark, and reads the first message that's already there, without waiting for one. In
// a quiet inbox, that's the bookmark.
fn Service.read_waiting_message(edit self) {
  claim before Monitor.observe(_, notice, now) { is_latest_reading(notice, now) }
  claim Monitor.observe called or @ending is not none

  @inbox.place_bookmark()
  notice = @inbox.receive_waiting() catch e {
    @ending = @ending else unreadable(e)
    return
  }

  @pass_to_monitor(notice)
}

// Tells the monitor what was just read, and the range of times in which it can have been sent.
fn Service.pass_to_monitor(edit self, notice: Notice) {
  // A message is timed from the last bookmark that was read ahead of it, and that the service
  // outlived. So no heartbeat, whoever sends it, vouches for a time after the service's end.
  claim before Monitor.observe(monitor, _, _) {
    monitor.caught_up
      == if Exec.has_ended returned true { old @monitor.caught_up } else { old @inbox.caught_up }
  }

  claim before Monitor.catch_up(_, _) { last Exec.has_ended returned false }

  if @inbox.caught_up != @monitor.caught_up and not Exec.has_ended(@child) {
    @monitor.catch_up(@inbox.caught_up)
  }

  @monitor.observe(notice, Clock.monotonic())
}

fn unreadable(reason: sockets.SocketError) -> Failure {
  :cannot_run("its health can't be read: {reason}")
}

// Waits for one message, the end of the service, or the next time that the monitor needs to look.
fn Service.wait_for_message_or_exit(edit self, until: MonotonicTime) {
  claim before Monitor.observe(_, notice, now) { is_latest_reading(notice, now) }
  claim Monitor.observe.calls.size == 1

  began = Clock.monotonic()
  wait = min(min(until, @monitor.deadline) - began, @monitor.observation_interval(began))
  var socket_trouble: Failure? = none
  (notice, end) = tasks.limit_waits(
    max(wait, 1ms),
    () => tasks.race(
      () => @inbox.receive() catch e {
        socket_trouble = unreadable(e)
        Notice {}
      },
      () => exec.wait_for_end(@child),
    ),
  )

  @pass_to_monitor(notice)
  @ending = match end {
    :exited(code) => :exited(code)
    :killed(signal) => :killed(signal)
    :timed_out => socket_trouble
    :gone => :cannot_run("its exit status was lost")
  }
}

// Asks the service to end, and kills it and all that it started if they outlast the grace period.
pub fn Service.stop(take self, grace: Duration) {
  // Its messages no longer matter, but it would block if they weren't read.
  (_, end) = tasks.uncanceled(forever, () => {
    tasks.race(() => @inbox.discard_until_canceled(), () => exec.stop(@child, :term, grace))
  })

  if end is :timed_out {
    Log.line("the service has been killed, but hasn't ended yet")
  }

  // If the process that tracks them was killed, that looks like the service's own death by SIGKILL.
  sigkill = unix.SignalKind.kill.number
  was_killed = @ending == :killed(sigkill) or end == :killed(sigkill)
  if was_killed and @mark is some(mark) { mark.kill_untracked() }
}
