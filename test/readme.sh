#!/bin/sh
# Adds the package to a new program, with no grants, and runs README.md's four examples there.
set -eu

package=$PWD
scratch=$(mktemp -d)
trap 'rm -rf "$scratch"' EXIT

# Prints README.md's nth block of Stet code.
example() {
  awk -v n="$1" '/^```/ { inside = ($0 == "```stet" && ++seen == n); next } inside' "$package/README.md"
}

cd "$scratch"
stet new user tool empty
cd user
stet add "$package" panel/crediter

example 1 > src/main.stet
stet run src/main.stet > printed
printf 'News 25\nQuiz 35\n' | diff - printed

mkdir tests
for n in 2 3 4; do
  example $n > tests/example_$n.tests
  grep -q '^test ' tests/example_$n.tests
done
stet test tests
