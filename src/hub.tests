// Helpers for scenes on a simulated hub, whose folder is named hub.
import json
import server/scenarios {
  CommandResult, HostProcess, becomes_true, main_host, read_file, read_file_bytes, remove_file,
  run_command, start_command, wait, write_file,
}
import ./controller
import ./history { History }
import ./main

pub fn with_hub(scene: fn()) {
  // A simulated machine has no /proc of its own.
  files: [(Str, [u8])] = [("/proc/version", "Linux")]
  scenarios.run(
    main.main,
    autostart: false,
    files: files,
    other_programs: _ => controller.run(),
    scene,
  )
}

// Submits a file named hub.conf. `settings` is one of the behaviors in controller.tests, and any
// others are healthy.
pub fn try_submit(settings: Str, options: Str = "") -> CommandResult {
  write_file("hub.conf", settings)
  run_command("hub submit hub.conf {options}")
}

pub fn submit(settings: Str, options: Str = "") {
  expect try_submit(settings, options).exit_code == 0
}

// The options of `run`. One that's none is left out, so it has the program's own default.
pub data Timing {
  startup: Duration? = none,
  watchdog: Duration? = 2s,
  probation: Duration? = 6s,
  retry_after: Duration? = none,
  grace: Duration? = none,
}

// For tests in which the controller fails late, as all of its faults come within this probation.
pub const long_probation = Timing {
  startup: 5s,
  watchdog: 3s,
  probation: 10s,
  retry_after: 1m,
  grace: 2s,
}

fn option(name: Str, value: Duration?) -> Text {
  if value is some(period) { " --{name} {period}" } else { "" }
}

// Starts the wrapper.
pub fn boot(timing: Timing = Timing {}) -> HostProcess {
  options = option("startup", timing.startup)
    + option("watchdog", timing.watchdog)
    + option("probation", timing.probation)
    + option("retry-after", timing.retry_after)
    + option("grace", timing.grace)
  start_command("hub run{options} lights")
}

pub fn shut_down(wrapper: HostProcess) {
  wrapper.signal(:term)
  expect wrapper.wait_for_exit(1m) == 143
}

pub fn pause(wrapper: HostProcess, after: Duration, length: Duration) {
  wait(after)
  wrapper.signal(:stop)
  wait(length)
  wrapper.signal(:cont)
}

// Submits each of these settings in turn, and lets it pass. No wrapper is left running.
pub fn trust(versions: [Str]) {
  for settings in versions {
    submit(settings)
    wrapper = boot()
    wait(8s)
    shut_down(wrapper)
    expect saved().current()?.settings.contents == settings.bytes
  }
}

// Makes the controller fail on any settings but "cure", or ends that. It works on a full disk.
pub fn set_outage(is_on: Bool) {
  if is_on {
    main_host().edit_disk(disk => disk.files["outage"] = [])
  } else {
    remove_file("outage")
  }
}

// Makes the controller fail on just these settings, as in "b c". It works on a full disk.
pub fn break_settings(victims: Str) {
  main_host().edit_disk(disk => disk.files["outage"] = copy victims.bytes)
}

pub const records: List<Text> = ["hub/history.json", "hub/history.spare.json"]

pub fn write_records(contents: Str) {
  for record in records { write_file(record, contents) }
}

pub fn remove_records() {
  for record in records { remove_file(record) }
}

pub fn records_hold(contents: Str) -> Bool { records.all(record => read_file(record) == contents) }

pub fn saved() -> History {
  text = read_file("hub/history.json") else return History.new()
  json.parse(text).at("history").decode<History>() catch e { panic("the history is damaged: {e}") }
}

pub fn outcomes(number: Int) -> List<history.Outcome> {
  saved().entries[number - 1].trials.map(trial => trial.outcome)
}

// The version and settings that the controller saw at each launch, as in "1: good".
pub fn launches(wrapper: HostProcess) -> List<Text> {
  wrapper.stdout().lines().map(line => copy line)
}

// Waits until the wrapper has made this many launches, and returns their versions' numbers.
pub fn first_launches(wrapper: HostProcess, count: Size) -> List<Int> {
  expect becomes_true(3m, () => launches(wrapper).size >= count)
  launched_numbers(wrapper).first_items(count)
}

pub fn launched_numbers(wrapper: HostProcess) -> List<Int> {
  launches(wrapper).map(line => line.cut(':').0.to_int() else panic("a launch has a number"))
}

pub fn withdraw(number: Int) {
  expect run_command("hub withdraw {number}")
    == CommandResult { stdout: "version {number} is withdrawn\n" }
}

// What the history command prints.
pub fn listing() -> Text {
  result = run_command("hub history")
  expect result.exit_code == 0 and result.stderr == ""
  result.stdout
}

// The same with TIME for each time, which a repair or a fault may put off by a moment.
pub fn listing_without_times() -> Text {
  listing()
    .lines()
    .map(line => if line.cut_text("Z  ").1 is some(event) { "  TIME  {event}" } else { copy line })
    .join("\n")
}

pub const current = "trusted, and the one to fall back on"
pub const reserve = "trusted, and kept in reserve"

// Each version's standing, oldest first, as the history command words it.
pub fn standings() -> List<Text> {
  listing().lines().filter_map(line => line.cut_text("): ").1.map(standing => copy standing))
}

// Every file in the hub's folder, with its bytes, in order of their paths.
pub fn all_files() -> List<(Text, List<u8>)> {
  paths = main_host().edit_disk(disk => disk.files.keys()).filter(path => path.starts_with("hub/"))
  paths.sorted().map(path => (copy path, read_file_bytes(path) else panic("it was just listed")))
}
