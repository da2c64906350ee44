#!/bin/sh
# Runs each of README.md's programs, as it's shown there. Its comments say what it prints.
. test/helpers/new_project.sh

# Runs the program with this number, and expects both it and its comments to give these lines.
expect_example() {
  awk -v wanted="$1" '/^```$/ { inside = 0 } inside; /^```stet$/ { inside = (++seen == wanted) }' \
    "$package/README.md" > src/main.stet
  shift
  printf '%s\n' "$@" > expected
  sed -n 's|.*Console.print.*// ||p' src/main.stet | awk '{ gsub(", then ", "\n"); print }' | diff expected -
  stet run src/main.stet > printed
  diff expected printed
}

test "$(grep -c '^```stet$' "$package/README.md")" = 3
expect_example 1 15 "[[0, 3, 6], [1, 4, 7], [2, 5, 8]]"
expect_example 2 150 400
expect_example 3 62 100
