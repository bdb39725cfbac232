const now = Moment.epoch()

fn settings(text: Str) -> Settings { Settings { name: "hub.toml", contents: copy text.bytes } }

// Version 1 is trusted, and version 2 has begun the first of its two trials.
fn on_trial() -> History {
  var history = History.new()
  expect history.submit(settings("one"), 2, now) == 1 and history.count_trial(1, now)
  history.record(1, :passed)
  expect history.submit(settings("two"), 2, now) == 2 and history.count_trial(2, now)
  history
}

fn History.standings(self) -> List<Standing> { @entries.map(entry => entry.standing()) }

test "a version that passes becomes the trusted one" {
  var history = on_trial()
  history.record(2, :passed)
  expect history.standings() == [:trusted, :trusted] and history.candidate is none
  expect history.current() == Version { number: 2, settings: settings("two") }
}

test "a version can't pass without a trial" {
  var history = History.new()
  history.record(history.submit(settings("one"), 1, now), :passed)
  expect history.standings() == [:unproven] and history.current() is none
}

test "a trial that has failed can't pass" {
  var history = on_trial()
  history.record(2, :failed(:went_silent))
  history.record(2, :passed)
  expect history.standings() == [:trusted, :unproven]
}

test "a judgment can't change the failure that it's about" {
  var history = on_trial()
  history.record(2, :failed(:went_silent))
  history.record(2, each(Outcome.rejected(:exited(1)), :postponed(:exited(1), :went_silent)))
  expect history.entries[1].trials.map(trial => trial.outcome) == [:failed(:went_silent)]
}

test "a rejection is final" {
  var history = on_trial()
  history.record(2, :failed(:exited(1)))
  history.record(2, :rejected(:exited(1)))
  history.record(2, each(Outcome.passed, :unfinished, :failed(:never_ready)))
  expect history.standings() == [:trusted, :rejected] and not history.count_trial(2, now)
  expect history.current() == Version { number: 1, settings: settings("one") }
}

test "trials with no verdict run out, and leave the version unproven" {
  var history = on_trial()
  history.record(
    2,
    each(Outcome.unfinished, :failed(:killed(9)), :postponed(:exited(1), :exited(1))),
  )
  expect history.count_trial(2, now) and not history.count_trial(2, now)
  expect history.standings() == [:trusted, :unproven]
}

test "a version that has been replaced is neither tried nor promoted" {
  var history = on_trial()
  _ = history.submit(settings("three"), 2, now)
  history.record(2, :passed)
  expect not history.count_trial(2, now) and history.current()?.number == 1
  expect history.standings() == [:trusted, :unproven, :unproven]
}

test "only the newest version's settings count as a repeat" {
  var history = on_trial()
  expect history.newest_with("two") == 2 and history.newest_with("one") is none
  history.record(2, :passed)
  expect history.newest_with("two") == 2
}

// Submits a version with these settings, which passes its first trial.
fn History.promote(edit self, text: Str) {
  number = @submit(settings(text), 1, now)
  expect @count_trial(number, now)
  @record(number, :passed)
}

test "a promotion keeps the two trusted versions before it" {
  var history = on_trial()
  history.promote("three")
  expect history.reserves == [Version { number: 1, settings: settings("one") }]
  history.promote("four")
  expect history.kept_numbers() == [4, 3, 1]
  history.promote("five")
  expect history.kept_numbers() == [5, 4, 3]
  expect history.reserves.map(reserve => reserve.settings) == [settings("four"), settings("three")]
}

test "a history whose reserve has other settings can't have come from this one" {
  var history = on_trial()
  history.record(2, :passed)
  altered = json.decode<History>(json.encode(history).replace("b25l", "b25m"))
  expect altered != history and not altered.can_come_from(history)
}

test "a history with no reserves is written as it was before there were any" {
  var history = on_trial()
  _ = history.submit(settings("three"), 2, now)
  text = json.encode(history)
  expect text.contains(`"outcome":"unfinished"`) and text.contains(`"trials":[]`)
  expect not text.contains("reserves")
}

test "a history with no withdrawals is written as it was before there were any" {
  var history = on_trial()
  history.record(2, :rejected(:went_silent), judge: 1)
  text = json.encode(history)
  expect text.contains("rejected") and not text.contains("judge") and not text.contains("withdrawn")
}

const demotion = Demotion { time: now, failure: :exited(3), reserve: 1 }

// Versions 1 to 3 are trusted.
fn with_reserves() -> History {
  var history = History.new()
  for text in ["one", "two", "three"] { history.promote(text) }
  history
}

test "demotions go back one version at a time, and leave the last" {
  var history = with_reserves()
  history.demote(3, demotion)
  expect history.kept_numbers() == [2, 1] and history.current()?.settings == settings("two")
  history.demote(2, demotion)
  history.demote(1, demotion)
  expect history.standings() == [:trusted, :demoted, :demoted]
  expect history.current() == Version { number: 1, settings: settings("one") }
}

test "a demotion is final, and the newest version's bytes are still a repeat" {
  var history = with_reserves()
  history.demote(3, demotion)
  demoted = copy history
  history.demote(3, Demotion { ..demotion, failure: :went_silent })
  history.record(3, :passed)
  expect not history.count_trial(3, now) and history == demoted
  expect history.newest_with("three") == 3 and history.newest_with("two") is none
  expect demoted.can_come_from(with_reserves()) and not with_reserves().can_come_from(demoted)
}

test "a demotion that's saved after a promotion takes that version out of reserve" {
  var history = with_reserves()
  history.promote("four")
  history.demote(3, demotion)
  expect history.kept_numbers() == [4, 2]
  expect history.standings() == [:trusted, :trusted, :demoted, :trusted]
}

test "a version that was dropped doesn't come back after demotions" {
  var history = with_reserves()
  history.promote("four")
  for number in [4, 3, 2] { history.demote(number, demotion) }
  expect history.kept_numbers() == [2]
}

test "a withdrawal leaves the other kept versions in their order" {
  (number, left) = each((3, [2, 1]), (2, [3, 1]), (1, [3, 2]))
  var history = with_reserves()
  expect history.withdraw(number, now) is none and history.kept_numbers() == left
  expect history.newest_with("three") == 3
  expect history.can_come_from(with_reserves()) and not with_reserves().can_come_from(history)
}

test "a withdrawn version gets no more trials, verdicts or times" {
  var history = on_trial()
  expect history.withdraw(2, now) is none
  withdrawn = copy history
  history.record(2, each(Outcome.passed, :failed(:went_silent), :rejected(:went_silent)))
  history.demote(2, demotion)
  expect not history.count_trial(2, now) and history.withdraw(2, now + 1s) is none
  expect history == withdrawn and history.standings() == [:trusted, :withdrawn]
}

test "the last version that's kept can't be withdrawn, though one that was dropped can" {
  var history = with_reserves()
  history.promote("four")
  expect history.withdraw(4, now) is none and history.withdraw(2, now) is none
  expect history.withdraw(3, now) == :last_trusted and history.withdraw(1, now) is none
  expect history.standings() == [:withdrawn, :withdrawn, :trusted, :withdrawn]
}

test "an unknown, rejected or demoted version can't be withdrawn" {
  var history = with_reserves()
  history.demote(3, demotion)
  expect history.count_trial(history.submit(settings("four"), 1, now), now)
  history.record(4, :rejected(:exited(1)))
  before = copy history
  (number, refusal) = each((3, Refusal.demoted), (4, :rejected), (5, :unknown))
  expect history.withdraw(number, now) == refusal and history == before
}
