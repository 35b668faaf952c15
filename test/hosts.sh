#!/bin/sh
# Builds the library for C, and runs the demo and the C tests. It runs in the package's folder.
set -eu

stet build --lib c fractions.stet -o dist/c

compile() {
  cc -O2 -Wall -Wextra -Werror -iquote dist/c "$1.c" dist/c/fractions_rt.c \
    dist/c/fractions_try.c dist/c/libfractions.a -pthread -lm -o "dist/$(basename "$1")"
}

compile hosts/c/demo
dist/demo > dist/demo.txt
diff hosts/c/demo.txt dist/demo.txt

# README.md shows the same output.
sed -n '/^```text$/,/^```$/p' README.md | grep -v '^```' | diff - dist/demo.txt

# Builds a copy of the demo with this edit.
compile_edited_demo() {
  sed "$1" hosts/c/demo.c > dist/edited.c
  if cmp -s hosts/c/demo.c dist/edited.c; then
    echo "This edit no longer fits the demo: $1" >&2
    exit 1
  fi
  compile dist/edited
}

# The run has to finish with three peaks, of which just the third overlaps, and no overflow.
expect_purified() {
  if ! timeout 20 dist/edited > dist/edited.txt || grep -q overflowed dist/edited.txt ||
    [ "$(grep ^Peak dist/edited.txt | cut -d , -f 3 | tr '\n' /)" != '// overlaps the one before/' ]; then
    cat dist/edited.txt
    echo "The demo failed with $1." >&2
    exit 1
  fi
}

compile_edited_demo 's/^  pumped = \(.*\);$/  pumped = (\1) + atoi(getenv("OVERRUN"));/'
for OVERRUN in $(seq 0 50); do
  export OVERRUN
  expect_purified "an overrun of $OVERRUN"
done

# This pump stops anywhere from where it was to the end of the overrun.
compile_edited_demo 's/^  pumped = \(.*\);$/  pumped += rand() % ((\1) + 51 - pumped);/'
expect_purified "an erratic pump"

compile_edited_demo 's/max_unread_volume = 100/max_unread_volume = 10/'
expect_purified "orders that run out before a reading is due"

compile hosts/c/tests
dist/tests
