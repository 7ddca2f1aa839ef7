# Notes

## Open questions
SPEC.md is a short brief. Where it's silent, the program follows the plant breeders' usual
notation (Purdy's), and these are the choices that the owner may want to change.

- **What does the star's number count?** Every use of the repeated parent, including the first
  cross. So `A*2/B` is 3/4 A, and `A*1/B` is just `A/B`. If members count only the crosses back,
  each of their numbers is one too low.
- **Which parent does a star repeat?** The whole parent on its side of the slashes. `A/B*2//C`
  repeats `A/B`, and not B. The repeated parent keeps its role, so `A*2/B` is `A//A/B` and `A/2*B`
  is `A/B//B`. `A/B//A` has no starred form, since A changes from seed parent to pollen parent.
- **Can a variety's name be just a number?** No, since `/3/` is the usual way to write `///`.
  Write `No. 8156`.

## Rules that must always hold
1. The founders' shares are exact fractions, and they total exactly one.
2. Each parent gives half, so a founder gets just what the family tree gives it, and no founder is
   left out.
3. The seed parent stays on the left. A cross and its reverse never get the same label.
4. A label with two equally ranked candidates for a last cross is rejected, and never guessed at.
5. The label for a new cross reads back as just those two packets, crossed.
6. One variety is one founder, whichever of its names a label uses, and two varieties are never
   merged unless the synonym list says so.
