#!/bin/sh
# Runs the limits on time. A .stet script isn't optimized, so its times wouldn't be a user's.
set -e
stet build bench/slopes.stet -o tmp/slopes
tmp/slopes
