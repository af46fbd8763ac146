#!/bin/sh
# Runs test/removal.py with the largest offers, which takes over a minute. Run `stet build` first.
set -e
top=$(cd "$(dirname "$0")/.." && pwd)
folder=$(mktemp -d)
trap 'rm -rf "$folder"' EXIT
cd "$folder"
PROGRAM="$top/tmp/main" PORT="${PORT:-7400}" "$top/test/removal.py" --largest
