// The lines that several modules write to standard error.
import system
import ./history { Number }

// Tells what has happened to a version, as in "version 2 is rejected".
pub fn version(number: Number, event: Str) {
  Log.line("probation: version {number} {system.unquoted_line(event)}")
}

pub fn repair(name: Str) { Log.line("probation: {name} has been repaired") }
