test "only this user and root can report on the service" with Process = unix.FakeProcess.new() {
  expect is_ours(sockets.Credentials { process: 7, user: each(0, Process.user()), group: 5 })
  expect not is_ours(sockets.Credentials { process: 7, user: Process.user() + 1, group: 0 })
  expect not is_ours(none)
}
