#!/bin/sh
# The time limits are for optimized code, and `stet test` wouldn't optimize a script in Stet.
set -e
stet build test/optimized/rounds_time.stet
exec tmp/rounds_time
