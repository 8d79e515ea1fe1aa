#!/bin/sh
# A .stet script would run as a development build, which has no vector instructions.
set -e
mkdir -p tmp
stet build tests/odd.stet -o tmp/odd
tmp/odd
if [ "$(uname -m)" = x86_64 ]; then
  stet build tests/odd.stet --no-avx512 -o tmp/odd
  tmp/odd
fi
