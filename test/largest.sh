#!/bin/sh
# Runs the deepest tree, a very wide one, a long backcross and long lists through the built program.
set -eu
. "$(dirname "$0")/helpers.sh"

too_deep='the family tree is more than 4,096 levels deep'

# A label in which each of $1 crosses adds a new variety to the one before.
chain() { awk -v n="$1" 'BEGIN { printf "V0/V1"; for (i = 2; i <= n; i++) printf "/%d/V%d", i, i }'; }

"$PROGRAM" show "$(chain 4095)" | tail -n 4096 > shares
head -n 1 shares | grep -q '^V4095  *50.0%  1/2$'
tail -n 1 shares | grep -q '^V1  *<0.1%  1/[0-9]*$'

"$PROGRAM" cross "$(chain 4094)" "$(chain 4094)" | grep -q '/V4094/4095/V0/V1//V2/3/V3/'
expect_failure 1 "the new cross: $too_deep" "$PROGRAM" cross "$(chain 4095)" A

# The limit is the same on the pollen side, and a far deeper label doesn't overflow the stack.
mirrored() { awk -v n="$1" 'BEGIN { for (i = n; i >= 2; i--) printf "V%d/%d/", i, i; printf "V1/V0" }'; }

"$PROGRAM" cross A "$(mirrored 4094)" | grep -q '^A/4095/V4094/4094/.*/V2//V1/V0$'
for levels in 4096 100000; do
  mirrored "$levels" | expect_failure 1 "line 1: $too_deep" "$PROGRAM" show
done

# 65,536 founders, each of which goes by a synonym.
awk 'BEGIN {
  printf "S0"
  for (i = 1; i < 65536; i++) {
    rank = 1
    for (j = i; j % 2 == 0; j /= 2) rank++
    printf "%sS%d", (rank == 1 ? "/" : "/" rank "/"), i
  }
}' > wide
awk 'BEGIN { for (i = 0; i < 65536; i++) print "V" i " = S" i }' > synonyms
test "$("$PROGRAM" show -f wide -s synonyms | grep -c '^V[0-9]*  *<0.1%  1/65536$')" = 65536

# A thousand of the largest stars make 100,000 backcrosses, and 2^100000 has 30,103 digits.
awk 'BEGIN { for (i = 1000; i >= 2; i--) printf "A*100/%d/", i; printf "A*100/B" }' > stars
test "$("$PROGRAM" show -f stars | sed -n 's|^B  *<0.1%  1/||p' | tr -d '\n' | wc -c)" -eq 30103

awk 'BEGIN { for (i = 0; i < 100000; i++) print "A*2/B//V" i }' > packets
test "$("$PROGRAM" show -f packets | grep -c '^A  *37.5%  3/8$')" = 100000

# An x counts as a level, and a million of them, or of the spaces around one, are no trouble.
"$PROGRAM" show "$(chain 4094) x $(mirrored 4094)" | grep -q '^V4094  *50.0%  1/2$'
expect_failure 1 "label 1: $too_deep" "$PROGRAM" show "A x $(chain 4095)"

repeated() { awk -v text="$1" 'BEGIN { for (i = 0; i < 1000000; i++) printf "%s", text }'; }

{ printf A; repeated ' '; printf x; repeated ' '; printf B; } > spaced
test "$("$PROGRAM" show -f spaced)" = "$("$PROGRAM" show A/B)"
{ printf A; repeated ' x'; printf ' B'; } | expect_failure 1 'line 1: ambiguous' "$PROGRAM" show

# Nor are a million spaces around quotation marks, or a name of a million look-alikes or brackets.
{ repeated ' '; printf '"'; repeated ' '; printf X; repeated ' '; printf '"/B'; } > quoted
test "$("$PROGRAM" show -f quoted)" = "$("$PROGRAM" show X/B)"
{ repeated '⟨'; repeated '⟩'; } | "$PROGRAM" show | tail -n 1 | grep -q '100.0%  1$'

expect_not_listed() {
  { printf 'A = B'; repeated "$1"; } > synonyms
  expect_exit 2 "$PROGRAM" cross -s synonyms A B
  grep -q "line 1: .*$2" err
}

expect_not_listed " x '" 'read as a cross'
expect_not_listed ' ✕' 'looks like'
expect_not_listed '³' 'star'
