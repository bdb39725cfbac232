// Judges the health of one launch of the service, from its messages and the times they came.
//
// A message doesn't say when it was sent, and it waits unread while the wrapper is held up. So the
// monitor only knows a range of times for each. It credits the service with what's true anywhere in
// that range, and blames it for a late heartbeat only if that was certainly late.
import ./history { Failure }
import ./notice { Notice }

pub data Limits {
  startup: Duration,    // It has to be ready within this time.
  watchdog: Duration,   // From then on, each heartbeat has to come within this time of the last.
  probation: Duration,  // It has to keep that up for this long.
}

// A heartbeat was sent at one of these times, or between them.
data Beat { earliest: MonotonicTime, latest: MonotonicTime }

// The two ends of an unbroken run of heartbeats.
data Streak { first: Beat, last: Beat }

pub type Monitor {
  pub readonly limits: Limits,
  pub readonly deadline: MonotonicTime,  // For the next heartbeat.
  pub readonly failure: Failure? = none,
  // Every message that was sent before this has been observed.
  pub readonly caught_up: MonotonicTime = MonotonicTime.distant_past(),
  pub readonly restarts: Int = 0,  // How often a doubt about timing has started the probation over.
  observed: MonotonicTime,
  is_ready: Bool = false,
  is_excused: Bool = false,  // The deadline has been extended since the last heartbeat.
  status: Text = "",
  streak: Streak? = none,
  beats: ProofOnly<List<Beat>> = proof_only([]),  // Every heartbeat of the streak.
}
  claim every at in 1..@beats.size {
    @beats[at].latest - @beats[at - 1].earliest < @limits.watchdog
  }

  claim match @streak {
    none => @beats.is_empty()
    some(streak) => @beats.first() == streak.first and @beats.last() == streak.last
  }

  // A launch that has failed stays failed.
  claim every method {
    if old @failure is not none { @failure == old @failure }
  }

  // One that has passed has passed for good, and one that fails first never does.
  claim every pub method {
    if (old self).is_proven() or @failure is not none { @is_proven() == (old self).is_proven() }
  }

// A probation was unbroken by the times at which its heartbeats were really sent, whatever they
// were.
pub proof fn probation_is_unbroken(monitor: Monitor, sent: [MonotonicTime]) {
  require monitor.is_proven() and sent.size == monitor.beats.size
  require every at, beat in monitor.beats { beat.earliest <= sent[at] <= beat.latest }
  claim sent.size > 0 and sent[sent.size - 1] - sent[0] >= monitor.limits.probation
  claim every at in 1..sent.size { sent[at] - sent[at - 1] < monitor.limits.watchdog }
}

pub fn Monitor.new(limits: Limits, launched: MonotonicTime) -> Monitor {
  claim result.beats.is_empty() and result.limits == limits
  claim result.caught_up == MonotonicTime.distant_past()

  Monitor { limits, deadline: launched + limits.startup, observed: launched }
}

// Whether the service has completed a probation, even if it has failed since. It takes a heartbeat
// at each end of the period, so time that merely passes proves nothing. Messages are read in order,
// so any complaint from within the period has been read too.
pub fn Monitor.is_proven(self) -> Bool {
  claim result
    == (@beats.size > 0
      and @beats[@beats.size - 1].earliest - @beats[0].latest >= @limits.probation)

  @streak is some(streak) and streak.last.earliest - streak.first.latest >= @limits.probation
}

// The longest that the caller should wait between looks at the inbox. That's also how precisely a
// heartbeat is timed, which only matters until the probation is over. The nearer the deadline, the
// more precision it takes to be sure that a heartbeat was on time.
pub fn Monitor.observation_interval(self, now: MonotonicTime) -> Duration {
  if @is_proven() { return @limits.watchdog / 4 }
  min(@limits.watchdog / 20, (@deadline - now) / 4)
}

// Takes note that every message which was sent before this time has been observed.
pub fn Monitor.catch_up(edit self, time: MonotonicTime) {
  claim identical(self, Monitor { ..old self, caught_up: time })

  @caught_up = time
}

// Takes note of a message that was read by now, or with an empty Notice, that none has come.
pub fn Monitor.observe(edit self, notice: Notice, now: MonotonicTime) {
  claim @limits == old @limits and @caught_up == old @caught_up
  claim if notice.is_unhealthy { @failure is not none }

  // A streak only grows by a heartbeat that has really come.
  spec beat = Beat { earliest: old @caught_up, latest: now }
  claim @beats == old @beats
    or @beats.is_empty()
    or ((notice.is_ready or notice.is_alive)
      and (@beats == old @beats + [beat] or @beats == [beat]))

  // A streak is never given up without that being counted.
  claim @restarts > old @restarts or @beats == old @beats or @beats == old @beats + [beat]

  // A service that's on time, and doesn't complain, never fails.
  claim if old @failure is none and now < old @deadline and not notice.is_unhealthy {
    @failure is none
  }

  // Nor does it fail by a heartbeat that may have been on time, however late that's read.
  spec is_beat = if old @is_ready { notice.is_alive } else { notice.is_ready }
  claim if old @failure is none and is_beat and @caught_up < old @deadline {
    notice.is_unhealthy or (@failure is none and @deadline == now + @limits.watchdog)
  }

  // Until the probation is over, a heartbeat that's certainly on time adds to the streak.
  claim if @failure is none
      and not (old self).is_proven()
      and is_beat
      and now < old @deadline
      and (old @beats).last() is some(last) {
    if now - last.earliest < @limits.watchdog { @beats == old @beats + [beat] }
  }

  // A service that has certainly missed its deadline fails, unless the wrapper was held up.
  claim if old @deadline <= @caught_up <= now and @failure is none {
    not old @is_excused and now - old @observed > @limits.watchdog / 2
  }

  // That only earns it more time once between heartbeats.
  claim if not is_beat {
    if old @is_excused {
      @is_excused and @deadline == old @deadline
    } else {
      @is_excused or @deadline == old @deadline
    }
  }

  if @failure is not none { return }
  if now >= @deadline and @can_excuse_silence(now) {
    @is_excused = true
    @deadline = now + @limits.watchdog
    if not @is_proven() {
      // Nobody saw whether it was healthy, so its probation starts over.
      if @streak.take() is not none { @restarts += 1 }
      @beats = proof_only([])
    }
  } else if now >= @deadline and @is_overdue(notice, now) {
    @failure = if @is_ready { :went_silent } else { :never_ready }
    return
  }

  @observed = now
  if notice.status is some(status) { @status = status }
  if notice.is_unhealthy {
    @failure = :unhealthy(@status)
  } else if @is_heartbeat(notice) {
    @is_ready = true
    @is_excused = false
    @deadline = now + @limits.watchdog
    if not @is_proven() { @add_beat(Beat { earliest: @caught_up, latest: now }) }
  }
}

fn Monitor.is_heartbeat(self, notice: Notice) -> Bool {
  if @is_ready { notice.is_alive } else { notice.is_ready }
}

// If it may have come too long after the one before, it starts a new streak.
fn Monitor.add_beat(edit self, beat: Beat) {
  if @streak is some(streak) and beat.latest - streak.last.earliest < @limits.watchdog {
    @streak = Streak { first: streak.first, last: beat }
    @beats = proof_only(@beats + [beat])
  } else {
    if @streak is not none { @restarts += 1 }
    @streak = Streak { first: beat, last: beat }
    @beats = proof_only([beat])
  }
}

// Whatever held the wrapper up, such as a slow disk, may have held the service up too. Services
// send a heartbeat every half period, so a shorter delay can't account for a missing one.
fn Monitor.can_excuse_silence(self, now: MonotonicTime) -> Bool {
  not @is_excused and now - @observed > @limits.watchdog / 2
}

// Just after the deadline, a heartbeat that was on time may still be unread. But a service can't
// put off its failure for long by flooding the inbox with other messages.
fn Monitor.is_overdue(self, notice: Notice, now: MonotonicTime) -> Bool {
  @caught_up >= @deadline or (not @is_heartbeat(notice) and now - @deadline > @limits.watchdog / 2)
}
