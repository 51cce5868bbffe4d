#!/bin/sh
# Runs the built program, $PROGRAM, with its default options.
set -eu

"$PROGRAM" lay street
test "$(head -n 3 street/height.ppm | tail -n 1)" = "1024 1024"
"$PROGRAM" lay --help | grep -q -- --joint
