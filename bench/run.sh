#!/bin/sh
# Times a built server on the session in session.stet, and prints its CPU time and peak memory.
#
#     stet build && stet build bench/session.stet && bench/run.sh tmp/main
set -e
export PORT="${PORT:-7345}"
"$1" --port "$PORT" > /dev/null 2>&1 &
server=$!
trap 'kill $server; wait' EXIT
tmp/session
awk '{ printf "server: %d ms user, %d ms system, ", $14 * 10, $15 * 10 }' "/proc/$server/stat"
awk '/VmHWM/ { printf "%d MiB at most\n", $2 / 1024 }' "/proc/$server/status"
