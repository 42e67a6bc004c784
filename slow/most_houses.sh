#!/bin/sh
# Runs test/most_houses.py with the longest streets, and then with the most streets and additions. Run
# it from the project's top, after `stet build`.
set -e
top=$PWD
work=$(mktemp -d)
trap 'rm -rf "$work"' EXIT
cd "$work"
export PROGRAM="$top/tmp/main" PORT="${PORT:-8080}"
python3 "$top/test/most_houses.py" 50 5000 200 500
python3 "$top/test/most_houses.py" 10000 25 5 1
