// These tests stop and continue the real main, so that it reads messages later than they were sent.
import server/scenarios { HostProcess, wait }
import ./hub { Timing, boot, long_probation, outcomes, pause, saved, submit, with_hub }

with scenarios

// Submits a version that's ready at once, and sends a heartbeat at each of these milliseconds.
fn submit_beats(times: [Int], ending: Str = "") {
  submit("script\n0 READY=1\n" + times.map(time => "{time} WATCHDOG=1\n").join("") + ending)
}

fn steady_beats(from: Int, period: Int, count: Size) -> List<Int> {
  List.filled_by(count, index => from + index * period)
}

test "a heartbeat that's read late doesn't end the probation ahead of a complaint" {
  with_hub(() => {
    submit_beats([1600], "1600 WATCHDOG=trigger")
    pause(boot(Timing { watchdog: 10s, probation: 3s }), 1.5s, 2.1s)
    wait(5s)
    expect outcomes(1) == [:failed(:unhealthy(""))]
  })
}

test "a heartbeat that's read late doesn't hide the silence after it" {
  with_hub(() => {
    submit_beats([200, 260] + steady_beats(3760, 200, 50))
    pause(boot(), 230ms, 1730ms)
    wait(7.7s)  // The heartbeats have been unbroken for 5.9 s.
    expect outcomes(1) == [:unfinished]
    wait(2s)
    expect outcomes(1) == [:passed]
  })
}

test "a heartbeat that's on time isn't blamed for being read after its deadline" {
  with_hub(() => {
    submit_beats(steady_beats(1800, 1800, 10))
    pause(boot(), 1.7s, 0.5s)
    wait(12s)
    expect outcomes(1) == [:passed]
  })
}

test "a service passes however often it beats, if it's clear of its deadline" {
  period = each(20, 1000, 1850)
  with_hub(() => {
    submit_beats(steady_beats(period, period, 10_000 / period))
    _ = boot()
    wait(9s)
    expect outcomes(1) == [:passed]
  })
}

test "a service passes though each heartbeat comes just before its deadline" {
  (watchdog, margin) = (each(1000, 2000, 30_000), each(20, 40, 80, 160, 640))
  period = watchdog - margin
  with_hub(() => {
    submit_beats(steady_beats(period, period, 10))
    _ = boot(Timing { watchdog: 1ms * watchdog, probation: 1ms * 3 * watchdog })
    wait(1ms * (6 * watchdog + 1000))
    expect outcomes(1) == [:passed]
  })
}

fn doubts(wrapper: HostProcess) -> Int { wrapper.stderr().count("is starting its probation over") }

test "a probation that starts over is logged, at most once a minute for each launch" {
  with_hub(() => {
    submit("good")
    wrapper = boot(long_probation)
    wait(5s)
    expect doubts(wrapper) == 0

    // Each round takes 8 s, and starts the probation over.
    for expected in [1, 1, 1, 1, 1, 1, 1, 1, 2, 2] {
      pause(wrapper, 0s, 4s)
      wait(4s)
      expect doubts(wrapper) == expected
    }

    submit("better")
    pause(wrapper, 4s, 4s)
    wait(4s)
    expect doubts(wrapper) == 3 and saved().current() is none
  })
}

test "a doubt about one heartbeat is logged, unless the probation is already over" {
  (paused, expected) = each((3.5s, 1), (8.9s, 0))
  with_hub(() => {
    submit_beats(steady_beats(1800, 1800, 10))
    wrapper = boot()
    pause(wrapper, paused, 0.5s)
    wait(3s)
    expect doubts(wrapper) == expected
  })
}

// Times are in tenths of a second. The watchdog period is 20 of them, and the probation is 30.
type Tenths = Int where 1 <= it <= 30
type Gaps = List<Tenths> where 2 <= it.size <= 6

fn has_unbroken_probation(gaps: [Tenths]) -> Bool {
  gaps.split_where(gap => gap > 20).any(run => run.sum() >= 30)
}

test "wherever a pause falls, what was sent decides" (gaps: Gaps, start: Tenths, length: Tenths) {
  set_time_limit(120s)
  times = List.filled_by(gaps.size, index => 100 * gaps[..=index].sum())
  with_hub(() => {
    submit_beats(times)
    wrapper = boot(Timing { probation: 3s })
    pause(wrapper, 100ms * start - 50ms, 100ms * length)
    wait(100ms * gaps.sum() + 1s)
    if saved().current() is not none { expect has_unbroken_probation(gaps) }
  })
}
