#!/bin/sh
# A region takes memory as it's used, however many there are. Each case has a process of its own,
# so that its peak is its own.
set -eu

[ -r /proc/self/status ] || { echo "this system has no /proc to give a peak" > "$SKIP_FILE"; exit; }

folder=$(mktemp -d)
trap 'rm -r "$folder"' EXIT
stet build probes/many_regions.stet --quiet -o "$folder/many_regions"

mib=$((1 << 20))

# Takes a limit, a number of regions, their size, their blocks' alignment and the size of the
# program's other data.
expect_at_most() {
  "$folder/many_regions" "$@" || { echo "many_regions $* failed"; exit 1; }
}

expect_at_most $((250 * mib)) 1000 $((4 * mib)) 1 0
expect_at_most $((1000 * mib)) 4000 $((4 * mib)) 1 0
expect_at_most $((157 * mib)) 1000 $mib 1 0
expect_at_most $((625 * mib)) 1000 $((16 * mib)) 1 0
expect_at_most $((2125 * mib)) 1000 $((64 * mib)) 1 0
expect_at_most $((560 * mib)) 1000 $((256 * mib)) 1 0

# Whatever their size and number, wherever the block is, and whatever else the program holds,
# regions with one small block take at most 128 KiB apiece plus a 32nd of their size.
expect_little() {
  expect_at_most $(($1 * (131072 + $2 / 32) + $4)) "$@"
}

size=65536
while [ $size -le $((256 * mib)) ]; do
  expect_little 600 $size 1 0
  expect_little 600 $size 1 $((100 * mib))
  for alignment in 32768 131072 $mib $((16 * mib)); do
    [ $alignment -ge $((size - 32768)) ] || expect_little 600 $size $alignment 0
  done

  size=$((size * 3 / 2))
done

expect_little 10000 $mib 1 0
