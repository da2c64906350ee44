#!/bin/sh
# Runs README.md's example of climbing again, as it's shown there. Its comments say what it prints.
. test/helpers/new_project.sh

sed -n '/^## Climbing again/,/^```$/p' "$package/README.md" | sed '1,/^```stet$/d; $d' > src/main.stet
test "$(sed -n 's|.*Console.print.*// ||p' src/main.stet | paste -s -d ' ')" = "62 100"
test "$(stet run src/main.stet | paste -s -d ' ')" = "62 100"
