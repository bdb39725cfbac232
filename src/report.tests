const now = Moment.epoch()

// Submits a version that may have three trials, and plays one for each outcome.
fn add(edit saved: History, name: Str, outcomes: [history.Outcome]) {
  number = saved.submit(history.Settings { name, contents: [] }, 3, now)
  for outcome in outcomes {
    expect saved.count_trial(number, now)
    saved.record(number, outcome)
  }
}

test "each version's standing is explained by its trials" {
  var saved = History.new()
  add(edit saved, "a", [:failed(:cannot_run("no memory")), :passed])
  add(edit saved, "b", [:unfinished, :passed])
  add(edit saved, "c", [:postponed(:killed(11), :never_ready), :rejected(:unhealthy("no radio"))])
  add(edit saved, "d", [])
  add(edit saved, "e", [:failed(:went_silent), :failed(:exited(0))])
  expect lines(saved).join("\n") == """
    version 1 (a): trusted, and kept in reserve
      1970-01-01T00:00:00Z  submitted
      1970-01-01T00:00:00Z  trial 1: couldn't be run (no memory); not judged
      1970-01-01T00:00:00Z  trial 2: passed its probation
    version 2 (b): trusted, and the one to fall back on
      1970-01-01T00:00:00Z  submitted
      1970-01-01T00:00:00Z  trial 1: no result (still running, or cut short)
      1970-01-01T00:00:00Z  trial 2: passed its probation
    version 3 (c): rejected
      1970-01-01T00:00:00Z  submitted
      1970-01-01T00:00:00Z  trial 1: was killed by SIGSEGV; judgment postponed, as version 2 then wasn't ready in time
      1970-01-01T00:00:00Z  trial 2: said it was unhealthy (no radio); rejected, as version 2 then ran well
    version 4 (d): unproven, and since replaced
      1970-01-01T00:00:00Z  submitted
    version 5 (e): unproven, with 1 trial left
      1970-01-01T00:00:00Z  submitted
      1970-01-01T00:00:00Z  trial 1: stopped reporting its health; not judged
      1970-01-01T00:00:00Z  trial 2: exited with code 0; not judged
    """
}

test "a demoted version keeps its lines, and gains one" {
  var saved = History.new()
  for name in ["a", "b"] { add(edit saved, name, [:passed]) }
  saved.demote(2, Demotion { time: now + 90s, failure: :exited(3), reserve: 1 })
  expect lines(saved).join("\n") == """
    version 1 (a): trusted, and the one to fall back on
      1970-01-01T00:00:00Z  submitted
      1970-01-01T00:00:00Z  trial 1: passed its probation
    version 2 (b): demoted
      1970-01-01T00:00:00Z  submitted
      1970-01-01T00:00:00Z  trial 1: passed its probation
      1970-01-01T00:01:30Z  demoted: exited with code 3, while version 1 ran well before and after
    """
}

test "a withdrawn version keeps its lines, and gains one" {
  var saved = History.new()
  for name in ["a", "b"] { add(edit saved, name, [:passed]) }
  expect saved.withdraw(2, now + 90s) is none
  expect lines(saved)[3..].join("\n") == """
    version 2 (b): withdrawn
      1970-01-01T00:00:00Z  submitted
      1970-01-01T00:00:00Z  trial 1: passed its probation
      1970-01-01T00:01:30Z  withdrawn
    """
}

test "a name or a status can't forge a line, or control the terminal" {
  var saved = History.new()
  add(edit saved, "a\nversion 9", [:failed(:unhealthy("\u{1b}[2J"))])
  expect not lines(saved).any(line => line.contains("\n") or line.contains("\u{1b}"))
}
