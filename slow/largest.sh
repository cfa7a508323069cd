#!/bin/sh
# Runs test/full_station.py with as many trains as a station may have. Set PROGRAM to the built
# server's full path, and PORT to a free port.
set -e
project=$(cd "$(dirname "$0")/.." && pwd)
scratch=$(mktemp -d)
trap 'rm -rf "$scratch"' EXIT
cd "$scratch"
"$project/test/full_station.py" 10000
