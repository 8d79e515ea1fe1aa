#!/bin/sh
# A .stet script would run as a development build, which has no vector instructions.
set -e
mkdir -p tmp
stet build tests/large.stet -o tmp/large
tmp/large
if [ "$(uname -m)" = x86_64 ]; then
  stet build tests/large.stet --no-avx512 -o tmp/large
  tmp/large
fi
