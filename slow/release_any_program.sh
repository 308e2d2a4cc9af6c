#!/bin/sh
# Which proofs a user's release needs, and whether it finds them, depends on the program's calls and
# on the size of its line. So this releases many programs. Run it from the package's folder.
set -e
. test/support/tool.sh

for words in 5 64; do
  readme_example 1 | sed "s/<1>/<$words>/" |
    expect_release '(-inf, -1] or [1/2, inf) or division by zero' '(-2, -1] or [1, 2)'
done

{
  echo 'import local/sorn { Equation, Formula, Fraction, NumberLine, Uncertain }'
  echo
  echo 'fn main() {'
  readme_example 2 | sed 's/^./  &/'
  echo '  if line.narrow([Equation.parse("100*a = 10000")], ohms, :precise) is some(narrowed) {'
  echo '    Console.print(line.decimal_text(narrowed["a"], 2))'
  echo '  }'
  echo '}'
} | expect_release '(1, inf)' '(64, 73)' '100.00'

while read -r call; do
  echo "$call" | expect_release_of_calls 5
done <test/support/calls.txt

for words in 1 2 5 7 100 512 2048; do
  expect_release_of_calls "$words" <test/support/calls.txt
done
