#!/bin/sh
# Runs a large register, the deepest one, a very wide entry and a long loop through the built program.
set -eu
. "$(dirname "$0")/helpers.sh"

# 5,000 entries over 100 generations, newest first. Both parents are of the generation before.
awk 'BEGIN {
  for (g = 100; g >= 1; g--)
    for (i = 0; i < 50; i++) printf "G%d-%d = G%d-%d/G%d-%d\n", g, i, g - 1, i, g - 1, (i + 1) % 50
}' > lines
timeout 10 "$PROGRAM" show -r lines G100-0 > out
test "$(grep -c ' = ' out)" = 3775
test "$(grep -c '^G0-' out)" = 50

# That's (2 + the ways to choose 50 of 100) / 2^100.
grep -q '^G0-0  *8.0%  50445672272782096667406248629/633825300114114700748351602688$' out

# Each of $1 lines adds a new variety to the one before.
chain() { awk -v n="$1" 'BEGIN { for (i = n; i >= 1; i--) print "L" i " = L" i - 1 "/V" i }'; }

chain 4095 > lines
"$PROGRAM" show -r lines L4095 | tail -n 4096 > shares
"$PROGRAM" cross -r lines --in-full L4094 V4095 | "$PROGRAM" show | tail -n 4096 | cmp - shares
head -n 1 shares | grep -q '^V4095  *50.0%  1/2$'

expect_mistake() { expect_failure 2 "$1" "$PROGRAM" show -r lines A; }

# Neither a far deeper chain nor a loop of that length overflows the stack.
chain 100000 > lines
expect_mistake 'line 95905: the family tree is more than 4,096 levels deep'
echo 'L0 = A/L100000' >> lines
expect_mistake 'line 1: "L100000" is its own ancestor'

# One entry with 65,536 named lines, whose own entries come after it.
awk 'BEGIN {
  printf "Wide = L0"
  for (i = 1; i < 65536; i++) {
    rank = 1
    for (j = i; j % 2 == 0; j /= 2) rank++
    printf "%sL%d", (rank == 1 ? "/" : "/" rank "/"), i
  }
  for (i = 0; i < 65536; i++) printf "\nL%d = A/V%d", i, i
}' > lines
test "$("$PROGRAM" show -r lines Wide | grep -c '^V[0-9]*  *<0.1%  1/131072$')" = 65536
