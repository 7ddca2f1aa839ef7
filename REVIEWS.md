# Reviews

## 2027-01-07, at 39f98f7
No bug found.

### What was tried
- The 24 given cases, and a separate model of the notation. It agreed with `show` on 200,000 random
  labels with slashes, ranks, stars and x's: which are accepted, the label that's printed, and the
  table's fractions, percentages and order. It agreed with `show`, `cross` and `cross --in-full` on
  1,000 shuffled registers with synonyms.
- An x beside a slash, a star, a bracket, a tab, an invisible character, another x or an end of the
  label, and as the name of a variety or a line.
- Files with a byte-order mark, CR line ends or UTF-16, and ones that are given twice, cut short,
  linked, piped or replaced during a run. A full disk, and `show` fed its own output.
- Size: 100,000 labels with 100,000 synonyms take under a second. The slowest input, 4,095 lines
  that each add a new variety with `*100`, takes 13 s to print 300 MB.

### For the owner to decide
README.md, NOTES.md or the ticket allows each of these, but they could hurt a member. Worst first.

1. **A listed name with an x between spaces is split, with no warning.** With the register
   `Big X Red = A/B` and `Dawn = Big X Red/C`, `show Dawn` gives Big 1/2, Red 1/4 and C 1/4, and
   exits with 0. The member meant C 1/2, A 1/4 and B 1/4. Likewise, with the synonyms
   `Strawberry = Fragaria × ananassa`, the label `Fragaria × ananassa/B` has the founders Fragaria and
   ananassa. README.md's advice, `Fragaria ×ananassa`, gives a founder apart from Strawberry until
   that spelling is listed too. Should a label that spells out a listed name be refused?
2. **A cross in the synonym list is taken for a name.** `Sunrise = Brandywine x Stupice` loads under
   `-s`, as when a register is given by the wrong option. `show Sunrise/Stupice` then gives Stupice
   1/2, and not 3/4, with no warning. With a slash for the x, the run stops. Should it stop for an x?
3. **A variety's small number can be taken for a rank.** `A/B/2/C` is read as `A/B//C`. If 2 was a
   variety, it's lost, and an ambiguous label is accepted. Should `/2/` be refused?
4. **What only looks like a spaced x is still one founder at 100%.** That goes for `A ✕ B`, `A ｘ B`,
   the Cyrillic `A х B`, and `A x B` with a zero-width space or a soft hyphen beside the x. The last
   looks just like a cross on screen. Should these be refused, as look-alikes of `/` and `*` are?
5. **A label with no x can now be refused.** With the synonyms `Fragaria × ananassa = Strawberry`,
   `show Strawberry/B` exits with 1, though the ticket says that it keeps its answer. The message gives
   a remedy. This is the open question in NOTES.md, and is best decided along with 1 and 2.
6. **One variety can become two founders.** A note does that in `A/B #2 in the bed`, and a missing
   space does in `No.8156/No. 8156`. There's no warning, but the table shows each spelling.
