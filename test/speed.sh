#!/bin/sh
# Runs the limits on time. A .stet script isn't optimized, so its times wouldn't be a user's.
set -e
stet build tests/speed.stet -o tmp/speed
tmp/speed
