#!/bin/sh
# Adds the package to a new project, and proves slow/caller.stet there. Run it from the package's top.
# With nothing cached, it takes a few minutes.
set -e
package=$PWD
project=$(mktemp -d)
trap 'rm -rf "$project"' EXIT
stet new "$project" tool empty > /dev/null
cd "$project"
stet add "$package" local/varnav
sed 's|^import varnav|import local/varnav|' "$package/slow/caller.stet" > src/main.stet
stet prove --thorough
