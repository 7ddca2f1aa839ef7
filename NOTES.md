# Notes

## Rules that must always hold
1. A label gets exactly the shares of its full form, whatever the order of the register's entries.
   Each parent gives half, no founder is left out, and the shares are exact fractions that total one.
2. The seed parent stays on the left. A cross and its reverse never get the same label.
3. A label with two equally ranked candidates for a last cross is rejected, and never guessed at.
4. Every label that the program prints is one that it accepts, and reads back as the same family
   tree. For a new cross, that's just its two packets, crossed.
5. One variety is one founder, whichever of its names a label uses, and two varieties are never
   merged unless the synonym list says so.
6. Every name that a list accepts can be typed as a label, and means that one variety or line. Any
   name means the same in quotation marks as without them.
7. A cross that's written with an x gets just the tree and the shares that it gets with slashes, and
   a label in which no x marks a cross is read by its slashes alone.
8. No register is accepted in which a named line is its own ancestor, under any of its names.
9. A limit only refuses labels. It never changes the tree or the shares of one that's accepted.

## Other rules

### Stars and x's
- A star's number counts every use of the repeated parent, the first cross included, so `A*1/B` is
  just `A/B`.
- A repeated parent keeps its role, so `A/B//A` has no starred form.
- A star stands right beside its cross's slashes, on one side only. `A/B*2`, `2*A/B` and `A*2/2*B`
  are rejected.
- A star adds no levels to a tree. A new cross has the levels of its label as it's written.
- Any of Unicode's spaces will do beside an x, such as a no-break space, but a tab alone won't.
- An X that ends a name marks a cross if another x follows it, with or without quotation marks. So
  `Malcolm X x B` and `" Malcolm X " x B` are rejected.

### Names
- A name can't be just a number, since `/3/` is the usual way to write `///`. Nor can it contain `/`,
  `*`, `=` or a control character, which includes a mark that sets the direction of text.
- The rules about numbers, `/`, `*`, `=`, `#` and brackets also hold for look-alikes: full-width,
  raised and circled forms, and the usual slashes and stars of print. So `A／B`, `A∗2/B` and `８１５６`
  are rejected, but `農林１０号` is a name.
- The digit after a `#` is 0 to 9 or such a look-alike, as in `Selection ＃２`, and an invisible
  character between them doesn't count. The sharp sign `♯` isn't a `#`, so `CP ♯ purple` is a name.
- A word that's wholly invisible doesn't count as a name's first or last, so it can't turn the `✕` of
  `✕ B` into a look-alike that's refused.
- Invisible characters outside a name's quotation marks are dropped with them.
- Names match whatever their case, extra spaces, invisible characters or style of apostrophe, but
  accents count. It's for the synonym list to join any other spellings, such as `No.8156` and
  `No. 8156`, `F1` and the full-width `Ｆ１`, a hyphen and a dash, straight and curly double quotes, or
  the Turkish `Işık` and `IŞIK`.
- A label that's rejected settles no spelling, even if only its full form is at fault.

### Files
- In every kind of file, a line ends at LF, CR LF, a lone CR or any of Unicode's other line breaks.
- Only `=` separates synonyms. A comma is part of a name, as in `Brandywine, Pink`.
- A variety may have several lines in the synonym list, each beginning with its preferred name. A
  name that's given to two varieties stops the run, and so does a line with just one name.

### What's printed
- Labels are printed with the lowest ranks that will do: `/`, `//`, `/3/`, `/4/`.
- Shares are listed from the largest, and equal ones in the order of the label's full form. A
  percentage is rounded to a tenth, with halves going up, and shows as `<0.1%` or `>99.9%` if it
  would round to none or all.
- `show` keeps a label's stars as they were written. `cross` turns a run of backcrosses into a star,
  within the parents too. It never takes a star apart, so where two runs share a cross, one family
  tree may have two correct labels, such as `A//2*A/B` and `A*2/B//A/B`, and a run that mixes them
  gets no star.
- Two runs whose stars would total over 100 are left apart, so `cross` keeps `A*60//A*60/B` as it is.
- Plain `cross` doesn't look inside a named line for a star, so Sunrise with `Brandywine/Stupice//A`
  gets none.
- Two named lines with the same pedigree have one full form, so `cross --in-full` writes their cross
  as it would a packet crossed with itself, which is its own reverse.
- The limit of 10,000 names holds for `cross --in-full` even with no register.

### Which fault is reported
- A `#` with no digit is reported before its name's other faults.
- A number that can't be a rank is reported before a tie, so `A///B/3/C` is rejected for its 3.
- A fault before the first x or after the last is reported before their tie, so `(A x B) x C` is
  rejected for its bracket.
- A parent that's too deep is reported before the limit of 10,000 names.
- A run reports one mistake in the register. An entry that can't be read comes first, then a second
  pedigree, and then a loop or a depth. The entry that's blamed for a loop is in it, and the one
  that's blamed for a depth has no ancestor that's too deep.
