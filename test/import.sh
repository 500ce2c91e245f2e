#!/bin/sh
# Releases each of README.md's examples as a separate program. An importer has to prove any
# `proved require` or claim on a type in the code that it calls, so one of those could stop every
# user's release.
set -e
package=$PWD
program=$(mktemp -d)
trap 'rm -rf "$program"' EXIT
cd "$program"

stet new . tool empty
stet add "$package" acme/multiedit
rm -f src/*.tests

count=$(grep -c '^```stet$' "$package/README.md")
for number in $(seq "$count"); do
  awk -v wanted="$number" '/^```/ { inside = /stet/ && ++seen == wanted; next } inside' \
    "$package/README.md" > src/main.stet
  stet release

  # Each line that prints has its output in a comment.
  sed -n 's|.*Console.print.*  // ||p' src/main.stet > expected
  out/main | diff expected -
done
