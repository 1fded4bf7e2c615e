#!/bin/sh
# Runs each of the README's examples from a project of its own, as a user would. It has to print
# what the example's comments say. The table of timers has to be what its demo prints.
set -eu

package=$PWD
project=$(mktemp -d)
trap 'rm -rf "$project"' EXIT

stet run demo/timeout.stet > "$project/table"
sed -n '/^| Timer |/,/^$/p' README.md | sed '1,2d;$d' | diff - "$project/table"

mkdir "$project/user"
cd "$project/user"
stet new . tool empty > /dev/null
stet add "$package" local/waiting > /dev/null

for example in $(seq "$(grep -c '^```stet$' "$package/README.md")"); do
  awk -v wanted="$example" '
    /^```/ { inside = ($0 == "```stet" && ++seen == wanted); next }
    inside
  ' "$package/README.md" > src/main.stet

  grep 'Console.print' src/main.stet | sed 's|.*  // ||' > promised
  test -s promised
  stet run src/main.stet > printed
  diff promised printed
done
test -s printed
