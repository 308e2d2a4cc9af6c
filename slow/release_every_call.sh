#!/bin/sh
# Releases a user's program that makes every call, on a size of line that proved.stet leaves out.
set -e
. test/support/tool.sh
expect_release_of_calls 5 <test/support/calls.txt
