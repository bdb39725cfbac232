// The settings files that the service reads, at FOLDER/working-copies/NUMBER/NAME. They're only
// copies of what the history holds, so a service that rewrites its settings can't alter a version.
import codec
import io
import ./history { History, Number, Version }
import ./log
import ./strays

const top_name = "working-copies"

pub type WorkingCopies {
  folder: Path,
  on_disk: Path,
  in_memory: Path,  // It's only made if it's needed.
}

fn place_in(folder: Path) -> Path { "{folder}/{top_name}" }

// Whether a copy has ever been made in this folder.
pub fn any_in(folder: Path) -> Bool {
  // Which versions' copies are left makes no difference.
  claim if succeeds and not result {
    any io.exists(path) returned false { path == place_in(folder) }
  }

  io.exists(place_in(folder))
}

pub fn WorkingCopies.new(folder: Path) -> WorkingCopies {
  claim result.on_disk == place_in(folder)

  // Everyone can write in /dev/shm, so the name is one that nobody can guess and take first.
  name = "probation-{codec.hex(Random.bytes(16))}"
  WorkingCopies { folder, on_disk: place_in(folder), in_memory: "/dev/shm/{name}" }
}

// Makes sure that the copy is exact, and returns its absolute path. One that's already right isn't
// written, so falling back needs no room on the disk.
pub fn WorkingCopies.prepare(self, version: Version) -> Text {
  claim if succeeds { last prepare_in(_, version) returned result }

  _ = @mend_top()
  prepare_in(@on_disk, version)
}

// Returns whether a stray had taken the place of all the copies.
fn WorkingCopies.mend_top(self) -> Bool {
  was_displaced = strays.restore_folder(@folder, top_name)
  if was_displaced { log.repair(top_name) }
  was_displaced
}

// Like `prepare`, but if the copy needs mending and the disk won't take it, makes one in memory.
pub fn WorkingCopies.prepare_anywhere(self, version: Version) -> Text {
  claim if succeeds { last prepare_in(_, version) returned result }

  @prepare(version) catch e {
    Log.line("probation: the working copy goes in {@in_memory.display()} instead: {e}")
    io.make_private_folders(@in_memory)
    prepare_in(@in_memory, version)
  }
}

// Repairs the copies that have been made of the versions whose settings are still kept. Returns how
// many bytes of settings that covered.
pub fn WorkingCopies.mend(self, saved: History) -> Int {
  are_all_lost = @mend_top()
  var bytes = 0
  if saved.current() is some(current) { bytes += @mend_one(current, are_all_lost) }
  for reserve in saved.reserves { bytes += @mend_one(reserve, are_all_lost) }
  if saved.newest() is some(newest) and newest.number != saved.current()?.number {
    bytes += @mend_one(newest, are_all_lost)
  }

  bytes
}

fn WorkingCopies.mend_one(self, version: Version, is_lost: Bool) -> Size {
  if not is_lost and not io.exists(home_in(@on_disk, version)) { return 0 }
  _ = @prepare(version)
  version.settings.contents.size
}

fn home_in(top: Path, version: Version) -> Path { "{top}/{version.number}" }

fn prepare_in(top: Path, version: Version) -> Text {
  // The file was either found to hold this version's settings, or was given them.
  claim if succeeds {
    any io.real_path(copy_path) returned absolute {
      absolute == result
        and ((any io.read(path, _) returned found {
          path == copy_path and found == version.settings.contents
        })
          or (any io.save_private(path, saved) returned _ {
            path == copy_path and saved == version.settings.contents
          }))
    }
  }

  // However large the file has grown, it takes no more memory than the settings do.
  claim before io.read(_, max_bytes) { max_bytes <= version.settings.contents.size }

  home = home_in(top, version)
  file: Path = "{home}/{version.settings.name}"
  _ = strays.restore_folder(top, "{version.number}")

  contents = version.settings.contents
  if not is_exact(file, contents) {
    was_made = io.exists(home)
    io.make_folders(home)
    if io.stat_no_follow(file)?.kind == :link { io.remove(file, durable: false) }

    // A save leaves no moment without a file, but it needs room, and can't replace a folder.
    io.save_private(file, contents) catch _ {
      io.remove_tree(file, durable: false)
      io.save_private(file, contents)
    }

    if was_made {
      Log.line("probation: version {version.number}'s working copy has been repaired")
    }
  }

  io.real_path(file)
}

fn is_exact(file: Path, contents: [u8]) -> Bool {
  // Whatever keeps the copy from being read, a new one may mend it.
  (not strays.displaces_file(file) and io.read(file, contents.size) == contents) catch _ { false }
}

// Removes the copies of all other versions.
pub fn WorkingCopies.keep_only(self, numbers: [Number]) {
  for name in io.list_names(@on_disk) {
    if name.to_int() is some(number) and not numbers.any(kept => kept == number) {
      io.remove_tree("{@on_disk}/{name}")
    }
  }
}

pub fn WorkingCopies.free_memory(self) { io.remove_tree(@in_memory) }
