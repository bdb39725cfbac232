// A stray is a link, or the wrong kind of thing, in place of one of the wrapper's files or folders.
// It's never followed or written through, since it may lead to another of them, or out of FOLDER.
import file_changes
import file_details
import io

// A file with a second name counts, since what's written under that name would reach it.
pub fn displaces_file(path: Path) -> Bool {
  file_details.metadata(path, false) is some(found) and (found.kind is not :file or found.links > 1)
}

pub fn displaces_folder(path: Path) -> Bool {
  io.stat_no_follow(path) is some(found) and found.kind is not :folder
}

// Puts an empty folder in place of a stray. Returns whether it removed one.
pub fn restore_folder(parent: Path, name: Str) -> Bool {
  path: Path = "{parent}/{name}"
  if not displaces_folder(path) { return false }

  // Another process may have got here first, and locked its new folder, which a removal would take
  // away. So the stray is moved over a file, which can't be done to a folder.
  (bin_name, _bin) = file_changes.create_temp(parent)
  bin: Path = "{parent}/{bin_name}"
  io.rename(path, bin, durable: false) catch e {
    io.remove(bin, durable: false)
    if displaces_folder(path) { fail e }
    return false
  }

  io.make_folders(path)
  io.remove(bin, durable: false)
  true
}
