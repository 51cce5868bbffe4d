#!/bin/sh
# Runs two of the scripts in test/ on the largest pictures, with the built program's full path in
# $PROGRAM. It takes about a quarter of an hour, 5 GB of memory and 7 GB of disk.
set -eu
scripts=$(cd "$(dirname "$0")/../test" && pwd)
folder=$(mktemp -d)
trap 'rm -rf "$folder"' EXIT
cd "$folder"
for name in ride-follows-picture limited-flood; do
  PIXELS=16384 sh "$scripts/$name.sh"
done
