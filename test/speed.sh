#!/bin/sh
# The other scripts get a development build, but these time limits are for an optimized one.
set -e
mkdir -p tmp
stet build bench/speed.stet -o tmp/speed
tmp/speed
