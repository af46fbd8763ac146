#!/bin/sh
# Runs test/cascade.py with the largest offers, which takes over a minute. Run `stet build` first.
set -e
top=$(cd "$(dirname "$0")/.." && pwd)
folder=$(mktemp -d)
trap 'rm -rf "$folder"' EXIT
cd "$folder"
PROGRAM="$top/tmp/main" PORT="${PORT:-7400}" "$top/test/cascade.py" --largest
