#!/bin/sh
# A program under `must not panic` can call a region. The compiler knows less of a package than of a
# program's own modules, so this adds the package to a new program, as a user would.
set -eu

package=$PWD
folder=$(mktemp -d)
trap 'rm -rf "$folder"' EXIT
stet new "$folder/caller" tool empty > /dev/null
cd "$folder/caller"
stet add "$package" local/lowfat
sed 's|^import lowfat|import local/lowfat|' "$package/probes/no_panics.stet" > src/main.stet
stet prove --thorough
