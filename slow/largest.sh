#!/bin/sh
# Runs $PROGRAM on 100 pipes, 10,000 tests and a million bends. An unoptimized build takes over a
# minute.
set -eu
large=$(cd "$(dirname "$0")/../test" && pwd)/large.sh
folder=$(mktemp -d)
trap 'rm -r "$folder"' EXIT
cd "$folder"
"$large" 100 10000 1000000
