#!/bin/sh
# Runs $PROGRAM on 100 pipes, 10,000 tests, a million bends and 10,000 curves. An unoptimized build
# takes over a minute.
set -eu
large=$(cd "$(dirname "$0")/../test" && pwd)/large.sh
folder=$(mktemp -d)
trap 'rm -r "$folder"' EXIT
cd "$folder"
"$large" 100 10000 1000000 10000
