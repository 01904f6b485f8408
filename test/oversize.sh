#!/bin/sh
# A region that's too large for the machine has to stop the program in Region.new, and never in a
# later allocate. This doubles the size until the system refuses it. A region's own tables take a
# 500th of its size, so it gives up at 256 GiB.
set -eu

folder=$(mktemp -d)
trap 'rm -r "$folder"' EXIT
stet build probes/far_block.stet --dev --quiet -o "$folder/far_block"

# These are longer than any list.
for bits in 49 56; do
  "$folder/far_block" "$bits" 2>&1 | head -2 | grep -q "ran out of memory"
done

for bits in $(seq 28 38); do
  output=$("$folder/far_block" "$bits" 2>&1 | tr '\n' ' ')
  case $output in
    "made used ") ;;
    made*) echo "a region of 2^$bits bytes was made, and then couldn't be used: $output"; exit 1 ;;
    *"ran out of memory"*) [ "$bits" -gt 28 ]; exit ;;
    *) echo "a region of 2^$bits bytes: $output"; exit 1 ;;
  esac
done

echo "this machine granted a region of every size that was tried" > "$SKIP_FILE"
