#!/bin/sh
# Runs test/run.sh on the largest pictures, with the built program's full path in $PROGRAM. It takes
# a few minutes, about 5 GB of memory and 7 GB of disk.
set -eu
script=$(cd "$(dirname "$0")/../test" && pwd)/run.sh
folder=$(mktemp -d)
trap 'rm -rf "$folder"' EXIT
cd "$folder"
PIXELS=16384 sh "$script"
