// Takes a folder over from an earlier wrapper. That finds and kills what's left of its launches, if
// the process that tracked them was killed too.
//
// Nothing is saved for this, so it works on a failing disk, and no process number can go stale.
// Each launch inherits the folder's mark instead, in a variable and in its descriptor 3.
import crc
import exec
import file_details
import io
import tasks
import unix
import ./log
import ./strays

const variable_name = "PROBATION_FOLDER_ID"
const lock_name = "service.lock"

// How long the wrapper waits for what's left of an earlier launch to die. One that can't be killed
// mustn't keep the lights off.
const longest_wait = 10s

// What each launch inherits, so that the next wrapper can find it and wait for it. Either is none
// if it couldn't be had, since the service has to start anyway.
pub data Takeover { mark: Mark? = none, lock: io.Lock? = none }

// Kills what's left of an earlier wrapper's service, which may hold a device or a port, and waits
// until it has gone. Each launch inherits the lock, so that also waits for some that can't be
// found.
pub fn take_over(folder: Path) -> Takeover {
  deadline = Clock.monotonic() + longest_wait
  lock_file: Path = "{folder}/{lock_name}"
  var takeover = Takeover {}
  {
    mark = Mark.of(folder, lock_file)
    takeover.mark = mark
    mark.kill_all(deadline)
  } catch e {
    log_leftover("{e}")
  }

  {
    mend_lock(folder)
    takeover.lock = io.lock(lock_file, max(deadline - Clock.monotonic(), 0s))
  } catch e {
    log_leftover("{e}")
  }

  takeover
}

// Kills what's left of this wrapper's own launch, after the process that tracked it was killed.
pub fn Mark.kill_untracked(self) {
  tasks.uncanceled(forever, () => @kill_all(Clock.monotonic() + longest_wait)) catch e {
    log_leftover("{e}")
  }
}

fn log_leftover(reason: LogLine) {
  Log.line("probation: an earlier launch may still be running: {reason}")
}

pub fn mend_lock(folder: Path) {
  file: Path = "{folder}/{lock_name}"
  if not strays.displaces_file(file) { return }
  io.remove_tree(file, durable: false)
  _ = io.open_to_write(file)
  log.repair(lock_name)
}

pub type Mark {
  id: Text,  // It stays with a folder that's moved, and a copy has another.
  lock_file: Path,
}

fn Mark.of(folder: Path, lock_file: Path) -> Mark {
  opened = io.Folder.open_to_read(folder)
  found = file_details.metadata_of(opened)

  // A new folder may get the inode of one that was removed.
  created = if FileInfo.id_of(opened.handle) is :ok(identity) { identity.created else 0 } else { 0 }
  Mark { id: "{found.device}-{found.inode}-{created}", lock_file }
}

pub fn Mark.variable(self) -> exec.Variable { exec.Variable { name: variable_name, value: @id } }

// Where a launch's descriptor stands in the empty lock file. A stranger that opens it stands at 0.
pub fn Mark.position(self) -> Int { 1 + Int(crc.crc32(0, @id)) % 1_000_000 }

// A process that has ended, or that this user can't look into, has no mark.
fn Mark.is_on(self, pid: Int) -> Bool {
  (@is_in_variables_of(pid) catch _ { false }) or (@is_in_descriptor_of(pid) catch _ { false })
}

fn Mark.is_in_variables_of(self, pid: Int) -> Bool {
  io.read("/proc/{pid}/environ").split(0).has("{variable_name}={@id}".bytes)
}

fn Mark.is_in_descriptor_of(self, pid: Int) -> Bool {
  lines = io.read_text("/proc/{pid}/fdinfo/3").lines()
  lines.has("pos:\t{@position()}")
    and io.stat_no_follow(@lock_file) is some(lock)
    and lines.any(line => line.starts_with("lock:") and line.contains(":{lock.inode} "))
}

// With its start time, a number names one process, even after it has been reused.
data Running { pid: Int, start_time: Int, parent: Int } where pid > 1

// Returns none for the wrapper itself, which has the lock open too.
fn look_up(pid: Int) -> Running? {
  if pid <= 1 or pid == Process.pid() { return none }
  :ok(found) = Machine.process(pid) else return none
  Running { pid, start_time: try found.start_time, parent: found.parent }
}

// Whether this process has the mark, or descends from one that does.
fn Mark.covers(self, process: Running) -> Bool {
  claim if result {
    Mark.is_on(_, process.pid) returned true
      or (any Mark.covers(_, parent) returned true { parent.pid == process.parent })
  }

  if @is_on(process.pid) { return true }
  parent = look_up(process.parent) else return false

  // If it still has that parent afterward, the parent's number hadn't passed to another process.
  // allow(may-not-terminate): every line of parents ends at init.
  @covers(parent) and look_up(process.pid) == process
}

fn Mark.find_all(self) -> List<Running> {
  claim if succeeds {
    every process in result { Mark.covers(_, process) returned true }
  }

  var found = List<Running>()
  for name in io.list_names("/proc") {
    if name.to_int() is some(pid) and look_up(pid) is some(process) and @covers(process) {
      found.push(process)
    }
  }

  found
}

pub data Survivor { pid: Int }

pub Survivor is Shown {
  fn text(self) -> LogLine { "process {@pid} can't be killed" }
}

// Kills every process that the mark covers, and waits until they're gone. The caller has to hold
// the folder's own lock, so that they can't be another wrapper's service.
fn Mark.kill_all(self, deadline: MonotonicTime) {
  claim never uses ProcessControl except [ProcessControl.signal_exact, ProcessControl.wait_for_exit]
  claim before ProcessControl.signal_exact(pid, start_time, _) {
    any Mark.covers(_, process) returned true {
      process.pid == pid and process.start_time == start_time
    }
  }

  // Each round finds any that were started during the last.
  loop {
    found = @find_all()
    first = found.first() else return
    for process in found {
      _ = ProcessControl.signal_exact(process.pid, process.start_time, :kill)
    }

    if Clock.monotonic() >= deadline or tasks.is_canceled() { fail Survivor { pid: first.pid } }
    tasks.limit_waits(deadline - Clock.monotonic(), () => {
      for process in found {
        _ = ProcessControl.wait_for_exit(process.pid, process.start_time)
      }
    })

    _ = tasks.sleep(10ms)  // The system may not allow those waits.
  }
}
