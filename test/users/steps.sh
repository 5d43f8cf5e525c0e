# A user's steps, for the scripts that try the package from outside. Source it at the project's top.
# The programs beside it end in .txt, since they only compile where the package has been added.
set -eu

package=$PWD
scratch=$(mktemp -d)
trap 'rm -rf "$scratch"' EXIT
log=$scratch/log

# The examples are taken from README.md, so that what's tried is what users copy.
example() { awk -v n="$1" '/^```/ { on = /stet$/ && ++seen == n; next } on' README.md; }
readme_example=$scratch/example.stet
stepwise_example=$scratch/stepwise.stet
joining_example=$scratch/joining.stet
example 1 > "$readme_example"
example 2 > "$stepwise_example"
example 3 > "$joining_example"

fail() {
  cat "$log"
  echo "$(basename "$PWD"): $1"
  exit 1
}

step() { "$@" > "$log" 2>&1 || fail "\`$*\` exited with status $?"; }

# Makes a program with this name outside the project, and goes into its folder.
new_program() {
  cd "$scratch"
  step stet new "$1" tool empty
  cd "$1"
}

reports_nothing_unproved() {
  if grep -qi 'not proved' "$log"; then fail "something was reported as not proved"; fi
}

add_from() {
  step stet add "$1" "$2"
  grep -qx 'add: passed\.' "$log" || fail "adding $2 didn't pass"
  reports_nothing_unproved
}

add_package() { add_from "$package" robots/fusion; }

prints() {
  step "$1"
  [ "$(cat "$log")" = "$2" ] || fail "$1 should have printed $2"
}

builds_and_prints() {
  step stet build
  prints tmp/main "$1"
}

releases_and_prints() {
  step stet accept
  step stet release
  prints out/main "$1"
}

# Makes a library with this name outside the project, which adds the package. Its code is in the
# file that's named next.
new_library() {
  cd "$scratch"
  step stet new "$1" package empty
  cd "$1"
  add_package
  cp "$2" "$1.stet"
  step stet accept "$1.stet"
}

# Releases the library that we're in for this language.
releases_for() { step stet release --lib "$1" "$(basename "$PWD").stet" -o "dist/$1"; }

# A new program adds the library with this name, and prints what one of its functions gives.
program_gets() {
  new_program "uses_$1"
  add_from "../$1" "robots/$1"
  printf 'import robots/%s\n\nfn main() { Console.print("{%s.%s()}") }\n' "$1" "$1" "$2" > src/main.stet
  builds_and_prints "$3"
  releases_and_prints "$3"
}

# Prints the program that makes every call with every kind of key, turned into a library.
every_call_as_library() {
  echo 'pub module'
  sed -e 's/^fn main()/fn try_every_key()/' -e '/Console.print/d' "$package/test/users/every_key.stet.txt"
  cat << 'END'

export fn outcome() -> Text {
  try_every_key() catch _ { return "refused" }
  "recovered"
}
END
}
