#!/bin/sh
# The time limits are for optimized code, and `stet test` wouldn't optimize a script in Stet.
set -e
stet build test/optimized/narrowing_time.stet
exec tmp/narrowing_time
