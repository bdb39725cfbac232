// Processes take turns to save the records in a folder.
import file_details
import io
import ./log
import ./strays

const lock_name = "history.lock"

// How long a process waits for another's turn to end. A save takes far less, even on slow flash.
const longest_wait = 10s

// While a process has this, no other saves a record in that folder.
pub type Turn { pub readonly folder: Path, lock: io.Lock }

// The lock is on an empty folder, since a file that went missing would let a second process in.
pub fn Turn.wait_for(folder: Path) -> Turn {
  claim if succeeds { result.folder == folder }

  mend_lock(folder)
  place: Path = "{folder}/{lock_name}"
  lock = lock_folder(place) catch io.Error { reason: :denied, .. } {
    io.remove(place)  // A command that was run by root may have made it.
    lock_folder(place)
  }

  Turn { folder, lock }
}

pub fn mend_lock(folder: Path) {
  if strays.restore_folder(folder, lock_name) { log.repair(lock_name) }
}

// It doesn't make the folders above, which may have been removed on purpose.
fn lock_folder(folder: Path) -> io.Lock {
  file_details.make_folder(folder, 0o700, durable: false) catch io.Error { reason: :exists, .. } {}
  io.lock("{folder}/", longest_wait)
}
