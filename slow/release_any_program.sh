#!/bin/sh
# Which proofs a user's release needs, and whether it finds them, depends on the program's calls and
# on the size of its line. So this releases many programs. Run it from the package's folder.
set -e
. test/support/tool.sh

for number in 1 2; do
  for words in 1 5 64; do
    readme_example "$number" | sed "s/<1>/<$words>/" | expect_release "$(readme_output "$number")"
  done
done

readme_example 3 | expect_release "$(readme_output 3)"

while read -r call; do
  echo "$call" | expect_release_of_calls 5
done <test/support/calls.txt

for words in 1 2 5 7 100 512 2048; do
  expect_release_of_calls "$words" <test/support/calls.txt
done
