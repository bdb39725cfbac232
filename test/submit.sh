#!/bin/sh
# Tests the built program, $PROGRAM, on real files. It runs in an empty folder.
set -eu

# Submissions that arrive together each get a version of their own.
for n in 1 2 3 4 5 6 7 8; do
  echo "$n" > "$n.toml"
  "$PROGRAM" hub submit "$n.toml" > "$n.out" &
done
wait
test "$(sort -u ./*.out | grep -c 'is submitted')" = 8

# Settings may hold passwords.
test "$(stat -c %a hub hub/history.json hub/history.spare.json)" = "$(printf "700\n600\n600")"
