// The settings files that the service reads, at FOLDER/working-copies/NUMBER/NAME. They're only
// copies of what the history holds, so a service that rewrites its settings can't alter a version.
import io
import ./history { Number, Version }

// Makes sure that the copy is exact, and returns its absolute path. One that's already right isn't
// written, so falling back needs no room on the disk.
pub fn prepare(folder: Path, version: Version) -> Text {
  home: Path = "{folder}/working-copies/{version.number}"
  file: Path = "{home}/{version.settings.name}"

  // Whatever keeps the copy from being read, a new one may mend it.
  is_exact = (io.read(file) == version.settings.contents) catch _ { false }
  if not is_exact {
    io.make_folders(home)
    io.save_private(file, version.settings.contents)
  }

  io.real_path(file)
}

// Removes the copies of all other versions.
pub fn keep_only(folder: Path, numbers: [Number]) {
  for name in io.list_names("{folder}/working-copies") {
    if name.to_int() is some(number) and not numbers.any(kept => kept == number) {
      io.remove_tree("{folder}/working-copies/{name}")
    }
  }
}
