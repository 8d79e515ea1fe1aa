#!/bin/sh
# A .stet script would run as a development build, which has no vector instructions.
set -e
mkdir -p tmp
stet build tests/far.stet -o tmp/far
tmp/far
if [ "$(uname -m)" = x86_64 ]; then
  stet build tests/far.stet --no-avx512 -o tmp/far
  tmp/far
fi
