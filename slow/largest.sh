#!/bin/sh
# Runs the load test with as many wagons, filings on one wagon and references as the quotas allow.
# Before that, it times FLAGGED on a large fleet with nothing to list.
# Set PROGRAM to the built server's full path, and PORT to a free port.
set -e
tests="$(cd "$(dirname "$0")/.." && pwd)/test"
folder=$(mktemp -d)
trap 'rm -r "$folder"' EXIT
cd "$folder"
"$tests/fleet.py" 20000 39
"$tests/load.py" 50000 10000 1000000
