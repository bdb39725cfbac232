// The settings files that the service reads, at FOLDER/working-copies/NUMBER/NAME. They're only
// copies of what the history holds, so a service that rewrites its settings can't alter a version.
import codec
import io
import ./history { Number, Version }

pub type WorkingCopies {
  on_disk: Path,
  in_memory: Path,  // It's only made if it's needed.
}

fn place_in(folder: Path) -> Path { "{folder}/working-copies" }

// Whether a copy has ever been made in this folder.
pub fn any_in(folder: Path) -> Bool { io.exists(place_in(folder)) }

pub fn WorkingCopies.new(folder: Path) -> WorkingCopies {
  // Everyone can write in /dev/shm, so the name is one that nobody can guess and take first.
  name = "probation-{codec.hex(Random.bytes(16))}"
  WorkingCopies { on_disk: place_in(folder), in_memory: "/dev/shm/{name}" }
}

// Makes sure that the copy is exact, and returns its absolute path. One that's already right isn't
// written, so falling back needs no room on the disk.
pub fn WorkingCopies.prepare(self, version: Version) -> Text {
  claim if succeeds { last prepare_in(_, version) returned result }

  prepare_in(@on_disk, version)
}

// Like `prepare`, but if the copy needs mending and the disk won't take it, makes one in memory.
pub fn WorkingCopies.prepare_anywhere(self, version: Version) -> Text {
  claim if succeeds { last prepare_in(_, version) returned result }

  @prepare(version) catch e {
    Log.line("probation: the working copy goes in {@in_memory.display()} instead: {e}")
    io.make_private_folders(@in_memory)
    prepare_in(@in_memory, version)
  }
}

fn prepare_in(top: Path, version: Version) -> Text {
  // The file was either found to hold this version's settings, or was given them.
  claim if succeeds {
    any io.real_path(copy_path) returned absolute {
      absolute == result
        and ((any io.read(path, _) returned found {
          path == copy_path and found == version.settings.contents
        })
          or (any io.save_private(path, saved) returned _ {
            path == copy_path and saved == version.settings.contents
          }))
    }
  }

  // However large the file has grown, it takes no more memory than the settings do.
  claim before io.read(_, max_bytes) { max_bytes <= version.settings.contents.size }

  home: Path = "{top}/{version.number}"
  file: Path = "{home}/{version.settings.name}"

  // Whatever keeps the copy from being read, a new one may mend it.
  contents = version.settings.contents
  is_exact = (io.read(file, max_bytes: contents.size) == contents) catch _ { false }
  if not is_exact {
    io.remove_tree(file, durable: false)  // A save can't replace a folder or a link.
    io.make_folders(home)
    io.save_private(file, contents)
  }

  io.real_path(file)
}

// Removes the copies of all other versions.
pub fn WorkingCopies.keep_only(self, numbers: [Number]) {
  for name in io.list_names(@on_disk) {
    if name.to_int() is some(number) and not numbers.any(kept => kept == number) {
      io.remove_tree("{@on_disk}/{name}")
    }
  }
}

pub fn WorkingCopies.free_memory(self) { io.remove_tree(@in_memory) }
