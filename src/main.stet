// probation: starts a service with new settings on probation, promotes them once they've proved
// healthy, and falls back to the trusted version if they fail.
import cli
import io
import system
import ./history { Settings }
import ./report
import ./store { Store }

// Starts a service with new settings on probation, and falls back to trusted ones if they fail.
data Probation {
  folder: cli.File,  // where the history is kept
  command: Subcommand,
}

type Subcommand =
  | submit(file: cli.File, Submit)  // add a settings file as the newest version
  | history                         // explain which versions are trusted, rejected or unproven

data Submit {
  trials: history.AllowedTrials = 3,  // how many trials the version may have
  again: Bool,                        // add it even if it's the same as the newest version
}

Probation is cli.Cli { folder as "FOLDER", command as "COMMAND" }

fn submit(store: Store, file: cli.File, options: Submit) {
  (before_slash, after_slash) = file.text().cut_last('/')
  settings = Settings { name: after_slash else before_slash, contents: io.read(file.path()) }
  store.create()
  submission = store.submit(settings, options.trials, options.again)
  Console.print(
    if submission.is_repeat {
      "version {submission.number} already has these settings; --again adds them anyway"
    } else {
      "version {submission.number} is submitted"
    }
  )
}

fn execute(probation: Probation) {
  store = Store.new(probation.folder.path())
  match probation.command {
    :submit(file, options) => submit(store, file, options)
    :history => for line in report.lines(store.load()) { Console.print(line) }
  }
}

fn main() -> u8 {
  system.private_file_modes()  // Settings often hold passwords.
  probation = cli.read<Probation>("probation") catch e { return cli.report(e) }
  execute(probation) catch e { return io.report(1, "probation: {e}") }
  0
}
