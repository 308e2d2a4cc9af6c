# Helpers for the scripts that run or release a user's program. They start in the package's folder.
#
# A user's release proves some of the package's claims again, for its own sizes of line and without
# proofs/found/. So a proof can pass here and still fail there.

package=$PWD
scratch=$(mktemp -d)
trap 'rm -rf "$scratch"' EXIT

# Prints the code of README.md's example with this number, counting from 1.
readme_example() {
  awk -v wanted="$1" '/^```/ { inside = /stet/ && ++seen == wanted; next } inside' "$package/README.md"
}

# Prints what that example's comments say that it prints.
readme_output() {
  readme_example "$1" | sed -n 's|.*Console\.print(.*)  *// ||p'
}

# Makes and enters a new tool whose main program is on standard input, and adds the package as
# README.md says.
enter_new_tool() {
  cd "$scratch"
  rm -rf tool
  stet new tool tool empty </dev/null >/dev/null
  cd tool
  cat >src/main.stet
  stet add "$package" local/sorn >/dev/null
}

# Releases the program on standard input. It has to print the arguments, one on each line.
expect_release() (
  enter_new_tool
  stet release
  out/main >../printed
  printf '%s\n' "$@" | diff - ../printed
)

# Runs that program in the same way, without the time that a release takes.
expect_run() (
  enter_new_tool
  stet run src/main.stet >../printed
  printf '%s\n' "$@" | diff - ../printed
)

# Releases a tool that makes some of the calls in calls.txt, on a line of $1 words. They're on
# standard input, each with what it prints.
expect_release_of_calls() {
  words=$1
  set --
  {
    echo 'import local/sorn'
    echo
    echo 'fn main() {'
    echo "  line = sorn.NumberLine<$words>.parse(\"2, 3\")"
    while read -r call; do
      echo "  Console.print(\"{${call% => *}}\")"
      set -- "$@" "${call#* => }"
    done
    echo '}'
  } >"$scratch/main.stet"
  expect_release "$@" <"$scratch/main.stet"
}
