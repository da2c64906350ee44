#!/bin/sh
# Runs README.md's example of climbing again, as it's shown there. Its comments say what it prints.
set -eu
package=$PWD
project=$(mktemp -d)
trap 'rm -rf "$project"' EXIT
cd "$project"

stet new . tool empty > /dev/null
stet add "$package" local/linkage > /dev/null
sed -n '/^## Climbing again/,/^```$/p' "$package/README.md" | sed '1,/^```stet$/d; $d' > src/main.stet
test "$(sed -n 's|.*Console.print.*// ||p' src/main.stet | paste -s -d ' ')" = "62 100"
test "$(stet run src/main.stet | paste -s -d ' ')" = "62 100"
