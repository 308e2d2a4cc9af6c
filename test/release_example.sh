#!/bin/sh
# Releases README.md's first example as a user would.
set -e
. test/support/tool.sh
readme_example 1 | expect_release '(-inf, -1] or [1/2, inf) or division by zero' '(-2, -1] or [1, 2)'
