#!/bin/sh
# Runs the load test with as many wagons, filings on one wagon and references as the quotas allow.
# Set PROGRAM to the built server's full path, and PORT to a free port.
set -e
load="$(cd "$(dirname "$0")/.." && pwd)/test/load.py"
folder=$(mktemp -d)
trap 'rm -r "$folder"' EXIT
cd "$folder"
"$load" 50000 10000 1000000
