# Helpers for the scripts that release a program of a user's. They start in the package's folder.
#
# A user's release proves some of the package's claims again, for its own sizes of line and without
# proofs/found/. So a proof can pass here and still fail there.

package=$PWD
scratch=$(mktemp -d)
trap 'rm -rf "$scratch"' EXIT

# Prints the code of README.md's first or second example.
readme_example() {
  awk -v wanted="$1" '/^```/ { inside = /stet/ && ++seen == wanted; next } inside' "$package/README.md"
}

# Makes a new tool whose main program is on standard input, adds the package as README.md says, and
# releases it. The released program has to print the arguments, one on each line.
expect_release() (
  cd "$scratch"
  rm -rf tool
  stet new tool tool empty </dev/null >/dev/null
  cd tool
  cat >src/main.stet
  stet add "$package" local/sorn >/dev/null
  stet release
  out/main >../printed
  printf '%s\n' "$@" | diff - ../printed
)

# Releases a tool that makes some of the calls in calls.txt, on a line of $1 words. They're on
# standard input, each with what it prints.
expect_release_of_calls() {
  words=$1
  set --
  {
    echo 'import local/sorn'
    echo
    echo 'fn main() {'
    echo "  line = sorn.NumberLine<$words>.parse(\"2, 3\")"
    while read -r call; do
      echo "  Console.print(\"{${call% => *}}\")"
      set -- "$@" "${call#* => }"
    done
    echo '}'
  } >"$scratch/main.stet"
  expect_release "$@" <"$scratch/main.stet"
}
