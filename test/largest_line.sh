#!/bin/sh
# `stet test` wouldn't optimize a script in Stet, and this one would then take over a minute.
set -e
stet build test/optimized/largest_line.stet
exec tmp/largest_line
