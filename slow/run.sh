#!/bin/sh
# Runs test/run.py with its part that may take over a minute. Start it from the project's top.
set -e
stet build
top=$PWD
folder=$(mktemp -d)
trap 'rm -r "$folder"' EXIT
cd "$folder"
SLOW=1 PORT=${PORT:-8099} PROGRAM="$top/tmp/main" python3 "$top/test/run.py"
