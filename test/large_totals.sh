#!/bin/sh
# A .stet script would run as a development build, which has no vector instructions.
set -e
mkdir -p tmp
stet build tests/large_totals.stet -o tmp/large_totals
tmp/large_totals
if [ "$(uname -m)" = x86_64 ]; then
  stet build tests/large_totals.stet --no-avx512 -o tmp/large_totals
  tmp/large_totals
fi
