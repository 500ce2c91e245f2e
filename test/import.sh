#!/bin/sh
# Releases README.md's example as a separate program. An importer has to prove any `proved require`
# or claim on a type in the code that it calls, so one of those could stop every user's release.
set -e
package=$PWD
program=$(mktemp -d)
trap 'rm -rf "$program"' EXIT
cd "$program"

stet new . tool empty
stet add "$package" acme/multiedit
rm -f src/*.tests
sed -n '/^```stet$/,/^```$/p' "$package/README.md" | grep -v '^```' > src/main.stet
stet release

# Each line that prints has its output in a comment.
sed -n 's|.*Console.print.*  // ||p' src/main.stet > expected
out/main | diff expected -
