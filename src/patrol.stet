// Flash goes bad without changing a file's size or time, so a running wrapper reads its files again
// now and then. Large ones are read less often, since no heartbeat is read meanwhile.

pub fn next_after_reading(bytes: Int) -> MonotonicTime {
  Clock.monotonic() + 2s + Duration.from_ms(bytes / 100)
}
