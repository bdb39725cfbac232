#!/bin/sh
# Runs the built program, $PROGRAM, on far more than a hub should see: a version a day for 50 years,
# and 20 MB of settings that aren't text. It runs in an empty folder.
set -eu

mkdir hub
python3 - > hub/history.json <<'END'
import json
day = "2027-01-01T00:00:00Z"
entry = {"name": "old", "submitted": day, "allowed_trials": 3, "trials": [{"began": day}] * 3}
print(json.dumps({"entries": [entry] * 18_000}))
END

{ echo good; head -c 20000000 /dev/urandom; } > big.conf
"$PROGRAM" hub submit big.conf | grep -q 'version 18001 is submitted'

"$PROGRAM" hub run --probation 1s python3 "$(dirname "$0")/controller.py" '{settings}' > out 2> log &
wrapper=$!
trap 'kill $wrapper; wait' EXIT
for _ in $(seq 600); do
  if grep -q 'version 18001 is trusted' log; then break; fi
  sleep 0.1
done

"$PROGRAM" hub history > history
grep -q 'version 18001 (big.conf): trusted' history
test "$(wc -l < history)" = 90003
cmp big.conf hub/working-copies/18001/big.conf
