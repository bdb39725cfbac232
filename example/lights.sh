#!/bin/sh
# A stand-in for a lighting controller. It needs a line such as brightness=80 in its settings.
set -e
brightness=$(sed -n 's/^brightness=\([0-9][0-9]*\)$/\1/p' "$1")
if [ -z "$brightness" ]; then
  echo "lights: the brightness isn't a number" >&2
  exit 1
fi

echo "lights: on at $brightness%"
systemd-notify --no-block READY=1
while sleep 0.5; do systemd-notify --no-block WATCHDOG=1; done
