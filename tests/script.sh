# Each script in test/ and slow/ sources this, from the project's top. It builds the library in a
# temporary folder, and the rest of the script runs there.
set -eu

project=$PWD
work=$(mktemp -d)
trap 'rm -r "$work"' EXIT

stet build --lib c elevator.stet -o "$work/c"
cd "$work"

# build PROGRAM SOURCE... compiles some of the project's C files, and links them to the library. Flags
# may follow the sources.
build() (
  program=$1
  shift
  cd "$project"
  cc -O2 -Wall -Wextra -Werror -iquote "$work/c" "$@" "$work/c/libelevator.a" -pthread -lm -o "$work/$program"
)

# Ends the script with a message, and shows how the files `output` and `errors` begin.
fail() {
  echo "$1"
  head -40 output errors
  exit 1
}

# Expects each of these lines in the file `output`.
says() {
  for line; do grep -qxF -- "$line" output || fail "The output doesn't say: $line"; done
}

# The same, for lines that are given as extended regular expressions.
says_like() {
  for line; do grep -qxE -- "$line" output || fail "The output has nothing like: $line"; done
}
