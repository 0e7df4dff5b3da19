#!/bin/sh
# Runs the scripts that are too slow for the gate, each on a new database. Start it from the
# project's top.
set -e
stet build
export PROGRAM="$PWD/tmp/main" PORT=8099 URL=http://127.0.0.1:8099 PYTHONPATH="$PWD/test"
unset DATABASE_URL
folders=$(mktemp -d)
trap 'rm -r "$folders"' EXIT
for script in slow/*.py; do
  DATA="$folders/$script" kit/bin/with-database python3 "$script"
done
