import system { FakeDisk }
import unix { FakeMachine, FakeProcess }

with Fs, Disk, FileInfo, FileControl = FakeDisk.new()
with Process, ProcessControl = FakeProcess.new(), Machine = FakeMachine.new()

// What a process has to do with the folder.
type Tie = nothing | variable | descriptor | longer_variable | own_lock | other_lock

// A process's parent is one of those before it, or else init.
type Place = Int where 0 <= it <= 8
type Processes = List<(Tie, Place)> where it.size <= 8

fn add_process(mark: Mark, pid: Int, parent: Int, tie: Tie) {
  inode = io.stat("hub/service.lock")?.inode else panic("there's no lock")
  variables = match tie {
    :variable => "A=1\0PROBATION_FOLDER_ID={mark.id}\0"
    :longer_variable => "PROBATION_FOLDER_ID={mark.id}0\0OLD_PROBATION_FOLDER_ID={mark.id}\0"
    else => "A=1\0"
  }

  (position, locked) = match tie {
    :descriptor => (mark.position(), inode)
    :own_lock => (0, inode)
    :other_lock => (mark.position(), 10 * inode)
    else => (0, 0)
  }

  Fs.files["/proc/{pid}/environ"] = copy variables.bytes
  Fs.files["/proc/{pid}/fdinfo/3"] =
    copy "pos:\t{position}\nlock:\t1: FLOCK  ADVISORY  WRITE 7 fe:00:{locked} 0 EOF\n".bytes
  Machine.processes[pid] = unix.ProcessInfo { name: "lights", parent, memory: none, start_time: 5 }
}

fn hub_mark() -> Mark {
  Fs.files["hub/service.lock"] = []
  mark = Mark.of("hub", "hub/service.lock")
  add_process(mark, Process.pid(), 1, :descriptor)
  mark
}

test "just the marked processes and their descendants are found" (processes: Processes) {
  mark = hub_mark()
  var expected = List<Int>()
  for at, (tie, place) in processes {
    parent = if place < at { 100 + place } else { 1 }
    add_process(mark, 100 + at, parent, tie)
    if tie is :variable | :descriptor or expected.has(parent) { expected.push(100 + at) }
  }

  expect mark.find_all().map(process => process.pid) == expected
}

test "a process that can't be killed is waited for until the deadline, and then reported" {
  mark = hub_mark()
  add_process(mark, 100, 1, :variable)
  deadline = Clock.monotonic() + 10s
  expect mark.kill_all(deadline) fails Survivor { pid: 100 }
  expect deadline <= Clock.monotonic() < deadline + 1s
}
