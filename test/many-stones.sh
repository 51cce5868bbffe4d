#!/bin/sh
# Runs the built program, $PROGRAM, on tiles with a great many stones.
set -eu

# Each takes a few seconds, and would take many minutes if any step compared all the stones with
# each other.
lay() {
  timeout 90 "$PROGRAM" lay street --pixels 256 "$@" || {
    echo "lay $* ended with $?" >&2
    exit 1
  }
}

lay --pattern fans --tile 60000

# The most stones that are allowed, which take 2 GB and somewhat longer.
lay --pattern fans --tile 14142 --length 10 --width 10 --joint 0

# About 250,000 stones that are tiny, of every size, or oblong in either direction.
for pattern in rows fans; do
  lay --pattern $pattern --tile 5000 --length 10 --width 10 --joint 0
  lay --pattern $pattern --tile 100000 --length 10-400 --width 10-400
  lay --pattern $pattern --tile 30000 --length 120 --width 20
  lay --pattern $pattern --tile 30000 --length 20 --width 120
done
