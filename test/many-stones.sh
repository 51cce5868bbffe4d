#!/bin/sh
# Runs the built program, $PROGRAM, on tiles with a great many stones.
set -eu

# A square of 60 m takes a few seconds.
timeout 90 "$PROGRAM" lay street --pattern fans --tile 60000 --pixels 256
