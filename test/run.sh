#!/bin/sh
# Supervises a real service with the built program, $PROGRAM. It runs in an empty folder.
set -eu
controller=$(dirname "$0")/controller.py

# A wrapper that systemd starts has these of its own, and the service mustn't get them.
export NOTIFY_SOCKET=@systemd WATCHDOG_PID=1 WATCHDOG_USEC=5
export HUB_ROOM=hall

# wait_for TEST...: waits up to a minute for the test to pass.
wait_for() {
  for _ in $(seq 600); do
    if "$@"; then return; fi
    sleep 0.1
  done
  echo "still not true: $*"
  cat log
  exit 1
}

history_has() { "$PROGRAM" hub history | grep -qF -- "$1"; }
was_launched() { grep -q "^$1 " launches; }
is_gone() { ! kill -0 "$1" 2> /dev/null; }

submit() {
  echo "$1" > hub.conf
  "$PROGRAM" hub submit hub.conf > /dev/null
}

boot() {
  "$PROGRAM" hub run --watchdog 3s --probation "$1" --grace 1s \
    python3 "$controller" '{settings}' >> launches 2>> log &
  wrapper=$!
}

# Waits until every controller so far, and every helper that one left, has ended.
wait_for_no_leftovers() {
  for pid in $(cut -d ' ' -f 2,3 launches); do wait_for is_gone "$pid"; done
}

# A mistyped program uses no trial.
submit good
if "$PROGRAM" hub run ./missing 2> log; then exit 1; fi
history_has 'version 1 (hub.conf): unproven, with 3 trials left'

boot 1s
trap 'kill $wrapper 2> /dev/null || true' EXIT
wait_for history_has 'version 1 (hub.conf): trusted'

# The service has the wrapper's variables, and may gain rights just as the wrapper may.
service=/proc/$(cut -d ' ' -f 2 launches)
grep -qzx HUB_ROOM=hall "$service/environ"
test "$(grep NoNewPrivs "$service/status")" = "$(grep NoNewPrivs /proc/self/status)"

submit crash
wait_for history_has 'was killed by SIGUSR1; rejected, as version 1 then ran well'

# Neither ignoring SIGTERM nor a flood of other messages saves a service with no heartbeat.
submit stuck
wait_for history_has 'version 3 (hub.conf): rejected'
submit flood
wait_for history_has 'version 4 (hub.conf): rejected'

kill -TERM $wrapper
status=0
wait $wrapper || status=$?
test $status = 143  # This is how the shell reports SIGTERM.
wait_for_no_leftovers

# A wrapper that's killed takes the service with it, and each attempt has been counted.
submit unlucky
for expected in unlucky unlucky unlucky good; do
  : > launches
  boot 1h
  wait_for was_launched $expected
  kill -KILL $wrapper
  wait $wrapper || true
  wait_for_no_leftovers
done
trap - EXIT
history_has 'version 5 (hub.conf): unproven, with 0 trials left'
