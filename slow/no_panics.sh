#!/bin/sh
# A program that has added the package can prove that its calls of a region never panic, in the way
# that README.md gives. Run this from the project's top.
set -eu

package=$PWD
folder=$(mktemp -d)
trap 'rm -rf "$folder"' EXIT
stet new "$folder/caller" tool empty > /dev/null
cd "$folder/caller"
stet add "$package" local/lowfat
sed -e 's|^import lowfat|import local/lowfat|' -e 's|^must not panic|must only panic explicitly|' \
  "$package/probes/no_panics.stet" > src/main.stet
stet prove --thorough
