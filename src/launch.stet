// What the supervisor remembers about the launch that's running.
import ./log
import ./purpose { Purpose }
import ./service { Service }

// After it has logged that a launch's probation started over, it keeps quiet about that for this
// long.
const doubt_log_pause = 1m

pub type Launch {
  pub service: Service,
  pub is_proven: Bool = false,  // The supervisor has acted on its completed probation.
  seen_restarts: Int = 0,       // Of its probation.
  quiet_until: MonotonicTime = MonotonicTime.distant_past(),
}

pub fn Launch.new(take service: Service) -> Launch { Launch { service } }

// A launch keeps the purpose that it was made for until it completes its probation. Only a
// comparison can be called off before that.
pub spec fn Launch.can_serve(self, purpose: Purpose) -> Bool {
  if @is_proven { return purpose is :routine }
  purpose == @service.purpose or (@service.purpose is :compare(_) and purpose is :routine)
}

pub fn Launch.log_doubts(edit self) {
  restarts = @service.probation_restarts()
  if replace(edit @seen_restarts, restarts) == restarts { return }
  now = Clock.monotonic()
  if now < @quiet_until { return }
  @quiet_until = now + doubt_log_pause
  log.version(
    @service.number,
    "is starting its probation over, as a heartbeat's timing is in doubt",
  )
}
