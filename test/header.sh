#!/bin/sh
# Checks what the released header tells a C programmer. It runs in the package's folder.
set -eu

stet release fractions.stet --lib c --no-tests -o dist/release
header=dist/release/fractions.h

if grep -A 9 'not proved:' "$header"; then
  echo "The header lists claims that aren't proved." >&2
  exit 1
fi

# A report is any call that changes a Director. Each has to have this among its proved claims.
expect_of_every_report() {
  awk -v claim="$1" '
    /^\/\/ - `/ && index($0, claim) == 7 { is_claimed = 1 }
    /^static inline .*\(fractions_Director \*self/ {
      reports++
      if (!is_claimed) { print "No claim " claim " on: " $0; has_failed = 1 }
    }
    !/^\/\// { is_claimed = 0 }
    END { exit has_failed || !reports }
  ' "$header"
}

expect_of_every_report 'identical(self, Director { ..old self,'
expect_of_every_report '@keeps_blend_steady(old self)`'
expect_of_every_report '@keeps_peaks(old self)`'
expect_of_every_report '@gradient_volume >= old @gradient_volume`'
