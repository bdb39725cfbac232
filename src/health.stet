// Judges the health of one launch of the service, from its messages and the times they came.
import ./history { Failure }
import ./notice { Notice }

pub data Limits {
  startup: Duration,    // It has to be ready within this time.
  watchdog: Duration,   // From then on, each heartbeat has to come within this time of the last.
  probation: Duration,  // It has to keep that up for this long.
}

// The first and the latest of an unbroken run of heartbeats.
data Streak { first: MonotonicTime, latest: MonotonicTime }

pub type Monitor {
  pub readonly limits: Limits,
  pub readonly deadline: MonotonicTime,  // For the next heartbeat.
  pub readonly failure: Failure? = none,
  observed: MonotonicTime,
  is_ready: Bool = false,
  is_excused: Bool = false,  // The deadline has been extended since the last heartbeat.
  status: Text = "",
  streak: Streak? = none,
  beats: ProofOnly<List<MonotonicTime>> = proof_only([]),  // Every heartbeat of the streak.
}
  claim every at in 1..@beats.size { @beats[at] - @beats[at - 1] < @limits.watchdog }
  claim match @streak {
    none => @beats.is_empty()
    some(streak) => @beats.first() == streak.first
      and @beats.last() == streak.latest
      and @deadline == streak.latest + @limits.watchdog
  }

  // A launch that has failed stays failed.
  claim every method {
    if old @failure is not none { @failure == old @failure }
  }

pub fn Monitor.new(limits: Limits, launched: MonotonicTime) -> Monitor {
  claim result.beats.is_empty() and result.limits == limits

  Monitor { limits, deadline: launched + limits.startup, observed: launched }
}

// Whether the service has completed a probation, and is still well. It takes a heartbeat at each
// end of the period, so time that merely passes proves nothing.
pub fn Monitor.is_proven(self) -> Bool {
  claim result
    == (@failure is none
      and @beats.size > 0
      and @beats[@beats.size - 1] - @beats[0] >= @limits.probation)

  @failure is none and @streak is some(streak) and streak.latest - streak.first >= @limits.probation
}

// The longest that the caller should wait between observations.
pub fn Limits.observation_interval(self) -> Duration { @watchdog / 4 }

// Takes note of a message, or with an empty Notice, that none has come.
pub fn Monitor.observe(edit self, notice: Notice, now: MonotonicTime) {
  claim @limits == old @limits
  claim if notice.is_unhealthy { @failure is not none }

  // A streak only grows by a heartbeat that has really come.
  claim @beats == old @beats
    or @beats.is_empty()
    or ((notice.is_ready or notice.is_alive) and (@beats == old @beats + [now] or @beats == [now]))

  // A service that's on time, and doesn't complain, never fails.
  claim if old @failure is none and now < old @deadline and not notice.is_unhealthy {
    @failure is none
  }

  if @failure is not none { return }
  if now >= @deadline {
    if not @can_excuse_silence(now) {
      @failure = if @is_ready { :went_silent } else { :never_ready }
      return
    }

    // Nobody saw whether it was healthy, so its probation starts over.
    @is_excused = true
    @deadline = now + @limits.watchdog
    @streak = none
    @beats = proof_only([])
  }

  @observed = now
  if notice.status is some(status) { @status = status }
  is_heartbeat = if @is_ready { notice.is_alive } else { notice.is_ready }
  if notice.is_unhealthy {
    @failure = :unhealthy(@status)
  } else if is_heartbeat {
    @is_ready = true
    @is_excused = false
    @deadline = now + @limits.watchdog
    @streak = Streak { first: @streak?.first else now, latest: now }
    @beats = proof_only(@beats + [now])
  }
}

// If the wrapper itself was held up, as by a slow disk, heartbeats may be waiting unread. Services
// send one every half period, so a shorter delay can't hide them.
fn Monitor.can_excuse_silence(self, now: MonotonicTime) -> Bool {
  not @is_excused and now - @observed > @limits.watchdog / 2
}
