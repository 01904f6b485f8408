#!/bin/sh
# A lookup takes constant time and doesn't divide. No claim can say so, so this reads its optimized
# machine code, which mustn't have a division, a loop, or a call that could hide either.
set -eu

expect_faults() {
  listing=$(stet asm "$1" probes/lookup.stet -v)
  has() { printf '%s\n' "$listing" | grep -Eq "$1"; }
  has '^  - [0-9]+ instructions' || { echo "$1 has no code: $listing"; exit 1; }

  faults=
  if has '^  - [0-9]+ divisions?|^ +(L[0-9]+: )?[a-z]*div[a-z]* '; then faults="$faults division"; fi
  if has '^[a-z_]+\.stet:[0-9]+ |^ +(L[0-9]+: )?rep'; then faults="$faults loop"; fi
  if has '^  - calls |^ +(L[0-9]+: )?call '; then faults="$faults call"; fi
  [ "${faults# }" = "$2" ] || { echo "$1 should have '$2', but has '${faults# }': $listing"; exit 1; }
}

expect_faults look_up ""
expect_faults dividing division
expect_faults looping loop
expect_faults calling call
