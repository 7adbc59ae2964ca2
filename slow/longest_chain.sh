#!/bin/sh
# Runs test/real_server.py with a cancellation that drops a year of moves for each of 99 parties.
# Booking those makes it too slow for every run. Run this from the top of the project.
set -e
stet build
unset DATABASE_URL  # The script needs an empty database.
DATA=$(mktemp -d)
export DATA PROGRAM="$PWD/tmp/main" PORT="${PORT:-8080}" CHAIN_NIGHTS=365
kit/bin/with-database test/real_server.py
echo passed
