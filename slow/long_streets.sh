#!/bin/sh
# Runs test/largest.py on plans with few streets and many ranges. Run it from the project's top, after
# `stet build`.
set -e
top=$PWD
work=$(mktemp -d)
trap 'rm -rf "$work"' EXIT
cd "$work"
export PROGRAM="$top/tmp/main" PORT="${PORT:-8080}"
python3 "$top/test/largest.py" 250 1000 200
python3 "$top/test/largest.py" 50 5000 200
