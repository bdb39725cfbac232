// Repairs what's in FOLDER. The history's own records are left to the store, which repairs them
// whenever it saves.
import ./leftovers
import ./memory
import ./store { Store }
import ./turn
import ./working_copy { WorkingCopies }

// A wrapper goes from top to bottom, and a submission by the last column, so those are the orders
// of the lines that they log. A submission repairs history.lock later, as it takes its turn.
table Target     | description: LogLine | order_in_submission: Int? {
  memory_records | "memory.json"        | 2
  history_lock   | "a lock"             | none
  service_lock   | "a lock"             | 3
  working_copies | "a working copy"     | 1
}

type Mender = wrapper | submission

// Returns how many bytes of settings it had to read.
fn Target.mend(self, mender: Mender, store: Store, copies: WorkingCopies) -> Int {
  match self {
    :memory_records => match mender {
      :wrapper => memory.record(store.folder, memory.own())
      :submission => memory.mend(store.folder)
    }
    :history_lock => turn.mend_lock(store.folder)
    :service_lock => leftovers.mend_lock(store.folder)
    :working_copies => return copies.mend(store.history)
  }

  0
}

// Also records the wrapper's memory. It fails at the first repair that can't be made, since trials
// have to wait for that. Returns how many bytes of settings it had to read.
pub fn make_for_wrapper(store: Store, copies: WorkingCopies) -> Int {
  var bytes = 0
  for target in Target.all { bytes += target.mend(:wrapper, store, copies) }
  bytes
}

// A repair that can't be made is only logged, since it needn't hold up a submission.
pub fn make_for_submission(store: Store) {
  copies = WorkingCopies.new(store.folder)
  targets = Target.all.filter(target => target.order_in_submission is not none)
  for target in targets.sorted_by(target => target.order_in_submission else 0) {
    _ = target.mend(:submission, store, copies) catch e {
      Log.line("probation: {target.description} can't be repaired: {e}")
    }
  }
}
