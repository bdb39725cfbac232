// Stops a launch, or calls a comparison off, once the history has left it behind.
part of supervisor

// Ends a comparison, if one is under way. That leaves the service running, since it may be on the
// version that's current by now.
fn Supervisor.call_off_comparison(edit self) {
  :compare(step) = @purpose else return
  log.version(step.current, "is no longer being compared with its reserves")
  @purpose = :routine
}

// Looks for withdrawals, even while trials are on hold. That's done just before each launch, since
// stopping the last one may have been slow, and before anything is concluded from a launch.
fn Supervisor.heed_withdrawals(edit self) {
  claim @purpose == old @purpose or (old @purpose is :compare(_) and @purpose is :routine)

  @store.catch_up() catch _ {}  // `tend_files` tries again, and logs it.
  earlier = replace(edit @last_lineup, @lineup())
  if not earlier.any(number => @store.history.is_withdrawn(number)) { return }

  @tally = Tally.new()
  @call_off_comparison()
  if @store.history.is_withdrawn(earlier[0]) {
    @pacing.reset_pause()
    @pacing.allow_restart(Clock.monotonic())
  }
}

// Whether the service is running on a version that a withdrawal has ruled out.
fn Supervisor.is_ruled_out(self) -> Bool {
  @launch is some(launch) and @store.history.rules_out(launch.service.number)
}

// A demotion, or a promotion that's saved late, may find the service on a version that's older than
// the current one, or in a comparison that's about such a version. A withdrawal may rule out the
// version itself.
fn Supervisor.is_outdated(self, launch: Launch) -> Bool {
  if @store.history.rules_out(launch.service.number) { return true }
  number = if @purpose is :compare(step) { step.current } else { launch.service.number }
  @lineup().first() is some(current) and number < current
}

fn Supervisor.stop_if_outdated(edit self) {
  launch = @launch else return
  if not @is_outdated(launch) { return }
  number = launch.service.number
  @call_off_comparison()
  if @is_ruled_out() { log.version(number, "is being stopped, after a withdrawal") }
  @stop()
  @purpose = :routine
}

fn Supervisor.stop(edit self) {
  Launch { service: running, .. } = @launch.take() else return
  running.stop(@program.grace)
}
