#!/usr/bin/env bash
# Trouble that recurs shouldn't make the built program, $PROGRAM, much slower. Runs are compared
# with each other by processor time, so a slow or busy machine doesn't matter.
set -eu

# Runs the program, and leaves its output in `report` and its milliseconds in $took.
timed() {
  local TIMEFORMAT=%3U
  { time "$PROGRAM" "$@" > report; } 2> seconds
  took=$((10#$(tr -dc 0-9 < seconds)))
}

failed=0
expect_near_calm() {
  if ((took > 3 * calm)); then
    echo "$1: $took ms, against $calm ms without them" >&2
    failed=1
  fi
}

# A week with trouble each minute. If a checksum changes, so have the runs that people saved.
timed --duration 7d
calm=$took
timed --duration 7d $(seq -f '--burst 2-all:loss=40@%gm+5s' 0 10079)
expect_near_calm 'a week of bursts'
[ "$(cksum < report)" = '1502394609 2129891' ]
timed --duration 7d $(seq -f '--partition 2@%gm+5s' 0 10079)
expect_near_calm 'a week of partitions'
[ "$(cksum < report)" = '402083236 1686195' ]

# Every kind of incident, given latest first. Thousands of them trouble a link at once if its
# watcher is paused for long, or its heartbeats are slow.
for setting in '' '--pause 0@0s+11h --pause 1@0s+11h' '--link 2-all:delay=6h'; do
  timed --duration 12h --no-crashes $setting
  calm=$took
  for kind in '--burst 2-all:loss=40' '--partition 2' '--pause 2'; do
    timed --duration 12h --no-crashes $setting $(seq -f "$kind@%gs+1s" 43195 -5 0)
    expect_near_calm "$kind every 5s${setting:+ with $setting}"
  done
done

exit "$failed"
