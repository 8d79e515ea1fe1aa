#!/bin/sh
# Builds programs from tests/ and runs them, with and without AVX-512. Name some to run just those.
# A .stet script would run as a development build, which has no vector instructions.
set -e
mkdir -p tmp
for name in ${*:-far large large_totals odd}; do
  stet build "tests/$name.stet" -o "tmp/$name"
  "tmp/$name"
  if [ "$(uname -m)" = x86_64 ]; then
    stet build "tests/$name.stet" --no-avx512 -o "tmp/$name"
    "tmp/$name"
  fi
done
