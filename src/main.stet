// probation: starts a service with new settings on probation, promotes them once they've proved
// healthy, and falls back to the trusted version if they fail.
import cli
import error
import io
import serving
import sockets
import system
import ./health
import ./history { Number, Settings }
import ./inbox
import ./leftovers
import ./memory
import ./repairs
import ./report
import ./service { Program }
import ./store { Store }
import ./strays
import ./supervisor
import ./turn
import ./working_copy

// The supervisor's claims cover every launch, and every outcome or demotion that's recorded.
claim never uses service.Service.start except [supervisor.run]
claim never uses store.Store.record except [supervisor.run]
claim never uses history.History.record except [store.Store.record]
claim never uses store.Store.demote except [supervisor.run]
claim never uses history.History.demote except [store.Store.demote]

// Only the command withdraws a version.
claim never uses store.Store.withdraw except [withdraw]
claim never uses history.History.withdraw except [store.Store.withdraw]

// The service's claims cover all that a monitor is told.
claim never uses health.Monitor.new except [service.Service.start]
claim never uses health.Monitor.catch_up except [service.Service.pass_to_monitor]

claim never uses health.Monitor.observe except [
  service.Service.read_waiting_message,
  service.Service.wait_for_message_or_exit,
]

// Besides its own child, the wrapper only signals what that function's claims allow.
claim never uses ProcessControl except [leftovers.Mark.kill_all, system.private_file_modes]

// The limits can't list the health socket, so this keeps the program off the rest of the network.
claim never uses network except [
  Datagrams.open,
  Datagrams.set_option,
  Datagrams.bind,
  Datagrams.receive_local,
  inbox.Inbox.place_bookmark,
]

// So the inbox's claims cover every address that's bound, and every message that's sent.
claim never uses Datagrams.bind except [inbox.Inbox.open]

// The store's and the memory's claims cover every save. Besides that, it only writes folders, locks
// and working copies, and starts the service.
claim never uses files except [
  files.read,
  store.Store.change_in,
  memory.update,
  turn.Turn.wait_for,
  io.make_folders,
  io.make_private_folders,
  io.lock,
  strays.restore_folder,
  leftovers.mend_lock,
  working_copy.prepare_in,
  working_copy.WorkingCopies.keep_only,
  working_copy.WorkingCopies.free_memory,
  service.Service.start,
]

// Starts a service with new settings on probation, and falls back to trusted ones if they fail.
data Probation {
  folder: cli.File,  // where the history is kept
  command: Subcommand,
}

type Subcommand =
  | submit(file: cli.File, Submit)  // add a settings file as the newest version
  // keep the service running, and try new versions
  | run(program: cli.Setting, arguments: cli.Rest, Run)
  | withdraw(n: Number)  // take a trusted or unproven version out of use for good
  | history  // explain which versions are trusted, rejected, demoted, withdrawn or unproven

data Submit {
  trials: history.AllowedTrials = 3,  // how many trials the version may have
  again: Bool,                        // add it even if it's the same as the newest version
}

data Run {
  startup: Period = 1m,       // how long the service has to send READY=1
  watchdog: Period = 30s,     // how long it has to send each WATCHDOG=1
  probation: Period = 5m,     // how long it has to stay healthy
  retry_after: Period = 15m,  // how long a failed version waits for the trusted one to recover
  grace: Period = 10s,        // how long it has between SIGTERM and SIGKILL
}

type Period = Duration where it > 0s, "has to be more than 0s"

Probation is cli.Cli { folder as "FOLDER", command as "COMMAND" }

fn submit(folder: Path, file: cli.File, options: Submit) {
  add_version(folder, file, options) catch memory.TooLarge(e) {
    fail error.other("{file.text()} is {e}")
  }
}

// The store has the last word on the wrapper's limit, which may change while this reads.
fn read_settings(file: cli.File, wrapper_room: Int?) -> List<u8> {
  own_room = memory.room_in(memory.own())
  max_bytes = min(own_room, wrapper_room else own_room)
  io.read(file.path(), max_bytes) catch io.Error { reason: :too_large, .. } {
    fail memory.TooLarge { max_bytes }
  }
}

fn add_version(folder: Path, file: cli.File, options: Submit) {
  var store = Store.open(folder)
  (before_slash, after_slash) = file.text().cut_last('/')
  contents = read_settings(file, memory.read_wrapper_room(folder))
  settings = Settings { name: after_slash else before_slash, contents }
  repairs.make_for_submission(store)
  submission = store.submit(settings, options.trials, options.again)
  Console.print(
    if submission.is_repeat {
      "version {submission.number} already has these settings; --again adds them anyway"
    } else {
      "version {submission.number} is submitted"
    }
  )
}

fn withdraw(folder: Path, number: Number) {
  claim before Console.print(_) { Store.withdraw(_, number) returned none }

  var store = Store.open(folder)
  if store.withdraw(number) is some(refusal) {
    fail error.other("version {number} can't be withdrawn: {refusal.reason}")
  }

  Console.print("version {number} is withdrawn")
}

fn run(folder: Path, program: Program, retry_after: Duration) {
  program.check_exists() catch e {
    fail error.other("can't run {program.name.text()}: {system.unquoted_line(e.reason)}")
  }

  // Even for a folder that exists this would sync, and the service has to start on a failing disk.
  if not io.exists(folder) { io.make_folders(folder) }

  // The system releases the lock however this process ends, so it's never left stale.
  _lock = io.lock("{folder}/", 0s) catch io.Error { reason: :busy, .. } {
    fail error.other("the service in {folder.display()} is already running")
  }

  store = Store.open(folder)
  takeover = leftovers.take_over(folder)

  // From here on, a log that nobody reads loses lines, and doesn't hold the wrapper up.
  _serving = serving.begin()

  // A signal cancels the loop, which then needs long enough to stop the service.
  (_, received) = sockets.until_signal([:term, :int, :hup], program.grace + 10s, () => {
    supervisor.run(store, program, takeover, retry_after)
  })

  if received is some(signal) { Signals.exit_with_signal(signal) }
}

fn execute(probation: Probation) {
  folder = probation.folder.path()
  match probation.command {
    :submit(file, options) => submit(folder, file, options)
    :run(name, arguments, Run { startup, watchdog, probation: period, retry_after, grace }) => {
      limits = health.Limits { startup, watchdog, probation: period }
      run(folder, Program { name, arguments: arguments.texts(), limits, grace }, retry_after)
    }
    :withdraw(number) => withdraw(folder, number)
    :history => for line in report.lines(Store.open(folder).history) { Console.print(line) }
  }
}

fn main() -> u8 {
  system.private_file_modes()  // Settings often hold passwords.
  probation = cli.read<Probation>("probation") catch e { return cli.report(e) }
  execute(probation) catch e { return io.report(1, "probation: {e}") }
  0
}
