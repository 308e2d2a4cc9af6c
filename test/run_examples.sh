#!/bin/sh
# Each of README.md's examples has to run as it's shown, and print what its comments say.
set -e
. test/support/tool.sh
for number in $(seq "$(grep -c '^```stet' README.md)"); do
  readme_example "$number" | expect_run "$(readme_output "$number")"
done
