#!/bin/sh
# Builds the library for C, and runs the demo and the C tests. It runs in the package's folder.
set -eu

stet build --lib c fractions.stet -o dist/c

compile() {
  cc -O2 -Wall -Wextra -Werror -iquote dist/c "hosts/c/$1.c" dist/c/fractions_rt.c \
    dist/c/fractions_try.c dist/c/libfractions.a -pthread -lm -o "dist/$1"
}

compile demo
dist/demo > dist/demo.txt
diff hosts/c/demo.txt dist/demo.txt

compile tests
dist/tests
