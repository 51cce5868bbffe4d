#!/bin/sh
# Gives the built program, $PROGRAM, one real folder under many names.
set -eu

"$PROGRAM" lay plain --pixels 8
mkdir street
ln -s street link
cd street
for folder in . ./. ../street/. ../street/./. ../street//. "$PWD" "$PWD/." ../link ../link/.; do
  rm -f ./*.ppm
  "$PROGRAM" lay "$folder" --pixels 8
  diff -r . ../plain

  # While the folder is locked, a run waits and changes nothing.
  if command -v flock > /dev/null; then
    status=0
    flock . timeout 0.5 "$PROGRAM" lay "$folder" --pixels 8 --seed 2 || status=$?
    test $status -eq 124
    diff -r . ../plain
  fi
done
