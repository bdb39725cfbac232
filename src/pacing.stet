// How long the supervisor waits after a failure, before it restarts the current version, retries a
// failed one, or goes back to the disk.

// A trusted version that fails is restarted after a pause, which doubles each time.
const shortest_pause = 1s
const longest_pause = 1m

// After trouble with the disk, the files are left alone for this long, but to look for withdrawals.
const disk_pause = 30s

pub type Pacing {
  pub readonly restart_at: MonotonicTime,  // When a trusted version may be launched.
  // When a failed version stops waiting for the current one to recover.
  pub readonly retry_at: MonotonicTime,
  pub readonly disk_retry_at: MonotonicTime = MonotonicTime.distant_past(),
  retry_after: Duration,
  pause: Duration = shortest_pause,
}

// With no trusted version to wait for, one that failed before this start is retried at once.
pub fn Pacing.new(now: MonotonicTime, retry_after: Duration, has_fallback: Bool) -> Pacing {
  Pacing {
    restart_at: now,
    retry_at: if has_fallback { now + retry_after } else { now },
    retry_after,
  }
}

pub fn Pacing.allow_restart(edit self, now: MonotonicTime) { @restart_at = now }

pub fn Pacing.delay_restart(edit self) {
  @restart_at += @pause
  @pause = min(@pause * 2, longest_pause)
}

pub fn Pacing.reset_pause(edit self) { @pause = shortest_pause }

pub fn Pacing.delay_retry(edit self, now: MonotonicTime) { @retry_at = now + @retry_after }

pub fn Pacing.rest_disk(edit self, now: MonotonicTime) { @disk_retry_at = now + disk_pause }
