#!/bin/sh
# Holds the longest stay to its real limit of one second. Run it on a machine that isn't busy.
set -e
cd "$(dirname "$0")/.."
project=$PWD
stet build
scratch=$(mktemp -d)
trap 'sleep 1; rm -rf "$scratch"' EXIT
cd "$scratch"
export PROGRAM="$project/tmp/main" PORT="${PORT:-18431}" SKIP_FILE=/dev/stderr LIMIT_MS=1000
URL="http://127.0.0.1:$PORT" "$project/test/longest_stay.mjs"
