# Notes

## Open questions
None.

SPEC.md is a short brief. Where it's silent, the program follows the plant breeders' usual notation
(Purdy's).

## Rules that must always hold
1. The founders' shares are exact fractions, and they total exactly one.
2. Each parent gives half, so a founder gets just what the family tree gives it, and no founder is
   left out.
3. The seed parent stays on the left. A cross and its reverse never get the same label.
4. A label with two equally ranked candidates for a last cross is rejected, and never guessed at.
5. The label for a new cross reads back as just those two packets, crossed.
6. One variety is one founder, whichever of its names a label uses, and two varieties are never
   merged unless the synonym list says so.
7. Every label that the program prints is one that it accepts, and reads back as the same family tree.
8. A limit only refuses labels. It never changes the tree or the shares of one that's accepted.
9. A label gets exactly the shares of its full form, whatever the order of the register's entries.
10. No register is accepted in which a named line is its own ancestor, under any of its names.
11. A cross that's written with an x gets just the tree and the shares that it gets with slashes.
12. A label in which no x marks a cross is read by its slashes alone, as if there were no x form.
13. Every name that a list accepts can be typed as a label, and means that one variety or line.
14. A name means the same in quotation marks as without them.

## Other rules
- Every x that marks a cross ranks the same, so a label with two is ambiguous (rule 4). That includes
  `A x B x C` and `Malcolm X x Stupice`. A fault before the first x or after the last is reported
  before that tie, so `(A x B) x C` is rejected for its bracket.
- Any of Unicode's spaces will do beside an x, such as a no-break space, but a tab alone won't.
- A word that's wholly invisible doesn't count as a name's first or last, so it can't turn the `✕` of
  `✕ B` into a look-alike that's refused.
- The spaces just inside a name's quotation marks don't make its x a cross, so `" Malcolm X "` is a
  name. Beside another x, as in `" Malcolm X " x B`, it's rejected, as it is without the marks.
- Invisible characters outside a name's quotation marks are dropped with them.
- A number that can't be a rank is reported before a tie, so `A///B/3/C` is rejected for its 3.
- A star's number counts every use of the repeated parent, the first cross included. So `A*2/B` is
  3/4 A, and `A*1/B` is just `A/B`.
- A star repeats the whole parent on its side, so `A/B*2//C` repeats `A/B`, and not B. That parent
  keeps its role, so `A/B//A` has no starred form.
- A star stands right beside its cross's slashes, on one side only. `A/B*2`, `2*A/B` and `A*2/2*B`
  are rejected.
- A name can't be just a number, since `/3/` is the usual way to write `///`. Write `No. 8156`.
- A name can't contain `/`, `*`, `=` or a control character, or begin with `#`. Its brackets have to
  close, each with its own kind, so `(A/B)//C` and `(A]` are rejected.
- Those rules, and the one against a number, also hold for look-alikes: full-width, raised and
  circled forms, and the usual slashes and stars of print. So `A／B`, `A∗2/B` and `８１５６` are
  rejected, but `農林１０号` and `Danvers ½ Long` are names.
- The digit after a `#` is 0 to 9 or such a look-alike, as in `Selection ＃２`, and an invisible
  character between them doesn't count. A `#` with no digit is reported before its name's other faults.
- The sharp sign `♯` isn't a `#`, so `CP ♯ purple` is a name.
- Names match whatever their case, extra spaces, invisible characters or style of apostrophe.
  Accents count, and a mark that sets the direction of text is rejected as a control character. A
  variety that isn't in the synonym list keeps the first spelling that the run met.
- No other spellings match by themselves. It's for the synonym list to join `No.8156` and `No. 8156`,
  `F1` and the full-width `Ｆ１`, a hyphen and a dash, straight and curly double quotes, or the
  Turkish `Işık` and `IŞIK`.
- In every kind of file, a line ends at LF, CR LF, a lone CR or any of Unicode's other line breaks.
- Only `=` separates synonyms. A comma is part of a name, as in `Brandywine, Pink`.
- A variety may have several lines in the synonym list, each beginning with its preferred name. A
  name that's given to two varieties stops the run, and so does a line with just one name.
- Labels are printed with preferred names and the lowest ranks that will do: `/`, `//`, `/3/`, `/4/`.
- `show` keeps a label's stars as they were written. `cross` turns a run of backcrosses into a star,
  within the parents too. It never takes a star apart, so where two runs share a cross, one family
  tree may have two correct labels, such as `A//2*A/B` and `A*2/B//A/B`, and a run that mixes them
  gets no star.
- Two runs whose stars would total over 100 are left apart, so `cross` keeps `A*60//A*60/B` as it is.
- Shares are listed from the largest, and equal ones in the order of the label's full form. A
  percentage is rounded to a tenth, with halves going up, and shows as `<0.1%` or `>99.9%` if it
  would round to none or all.
- A tree may be 4,096 levels deep, so that it fits on the stack. A star adds no levels. That goes for
  the full form of each entry, each label and each new cross as it's written.
- A label that's rejected settles no spelling, even if only its full form is at fault.
- A run reports one mistake in the register. An entry that can't be read comes first, then a second
  pedigree, and then a loop or a depth. The entry that's blamed for a loop is in it, and the one
  that's blamed for a depth has no ancestor that's too deep.
- Plain `cross` doesn't look inside a named line for a star, so Sunrise with `Brandywine/Stupice//A`
  gets none.
- Two named lines with the same pedigree have one full form, so `cross --in-full` writes their cross
  as it would a packet crossed with itself, which is its own reverse.
- The limit of 10,000 names holds for `cross --in-full` even with no register. A parent that's too
  deep is reported before it.
