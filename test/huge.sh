#!/bin/sh
# A .stet script would run as a development build, which is too slow for 4 GiB.
set -e
if [ -r /proc/meminfo ] && [ "$(awk '/^MemAvailable/ { print $2 }' /proc/meminfo)" -lt 6000000 ]; then
  echo "it needs 6 GB of free memory" > "$SKIP_FILE"
  exit 0
fi
mkdir -p tmp
stet build tests/huge.stet -o tmp/huge
tmp/huge
