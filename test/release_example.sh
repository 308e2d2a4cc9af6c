#!/bin/sh
# Releases README.md's example of narrowing as a user would.
set -e
. test/support/tool.sh
readme_example 2 | expect_release "$(readme_output 2)"
