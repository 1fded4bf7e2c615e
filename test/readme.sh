#!/bin/sh
# Runs the README's example from a project of its own, as a user would. It has to print what the
# example's comments say.
set -eu

package=$PWD
project=$(mktemp -d)
trap 'rm -rf "$project"' EXIT
cd "$project"

stet new . tool empty > /dev/null
stet add "$package" local/waiting > /dev/null
sed -n '/^```stet$/,/^```$/p' "$package/README.md" | grep -v '^```' > src/main.stet

grep 'Console.print' src/main.stet | sed 's|.*  // ||' > promised
test -s promised
stet run src/main.stet > printed
diff promised printed
