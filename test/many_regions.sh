#!/bin/sh
# A region takes memory as it's used, however many there are. Each case has a process of its own,
# so that its peak is its own.
set -eu

[ -r /proc/self/status ] || { echo "this system has no /proc to give a peak" > "$SKIP_FILE"; exit; }

folder=$(mktemp -d)
trap 'rm -r "$folder"' EXIT
stet build probes/many_regions.stet --quiet -o "$folder/many_regions"

mib=$((1 << 20))

# Takes a limit in bytes, and then the probe's arguments.
expect_at_most() {
  limit=$(($1 / 1024))
  shift
  peak=$("$folder/many_regions" "$@")
  [ "$peak" -le "$limit" ] || { echo "many_regions $* took $peak KiB, over $limit"; exit 1; }
}

expect_at_most $((250 * mib)) 1000 $((4 * mib))
expect_at_most $((1000 * mib)) 4000 $((4 * mib))
expect_at_most $((157 * mib)) 1000 $mib
expect_at_most $((625 * mib)) 1000 $((16 * mib))
expect_at_most $((2125 * mib)) 1000 $((64 * mib))
expect_at_most $((560 * mib)) 1000 $((256 * mib))
