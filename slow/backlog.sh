#!/bin/sh
# Runs one scene of test/run.py with a full term's jobs coming due over three minutes, which is too
# slow for the gate. Run it from the project's top, after `stet build`.
set -eu
DATA=$(mktemp -d)
trap 'rm -rf "$DATA"' EXIT
export DATA
BACKLOG_SECONDS=180 PROGRAM=${PROGRAM:-$PWD/tmp/main} PORT=${PORT:-8180} \
  kit/bin/with-database test/run.py expire_among_a_backlog
