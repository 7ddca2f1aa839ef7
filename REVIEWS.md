# Reviews
The owner has since settled the bracket bug, and cases 1, 2, 4, 5, 7 and 9. README.md gives the rules,
and warns of case 10 and the unquoted x of case 8.

## 2027-01-07, at 39f98f7
No bug found.

### What was tried
- The 24 given cases, and a separate model of the notation. It agreed with `show` on 200,000 random
  labels with slashes, ranks, stars and x's: which are accepted, the label that's printed, and the
  table's fractions, percentages and order. It agreed with `show`, `cross` and `cross --in-full` on
  1,000 shuffled registers with synonyms.
- An x beside a slash, a star, a bracket, a tab, an invisible character, another x or an end of the
  label, and as the name of a variety or a line.
- Files with a byte-order mark, CR line ends or UTF-16, and ones that are given twice, cut short,
  linked, piped or replaced during a run. A full disk, and `show` fed its own output.
- Size: 100,000 labels with 100,000 synonyms take under a second. The slowest input, 4,095 lines
  that each add a new variety with `*100`, takes 13 s to print 300 MB.

### For the owner to decide
README.md, NOTES.md or the ticket allows each of these, but they could hurt a member. Worst first.

1. **A listed name with an x between spaces is split, with no warning.** With the register
   `Big X Red = A/B` and `Dawn = Big X Red/C`, `show Dawn` gives Big 1/2, Red 1/4 and C 1/4, and
   exits with 0. The member meant C 1/2, A 1/4 and B 1/4. Likewise, with the synonyms
   `Strawberry = Fragaria × ananassa`, the label `Fragaria × ananassa/B` has the founders Fragaria and
   ananassa. README.md's advice, `Fragaria ×ananassa`, gives a founder apart from Strawberry until
   that spelling is listed too. Should a label that spells out a listed name be refused?
2. **A cross in the synonym list is taken for a name.** `Sunrise = Brandywine x Stupice` loads under
   `-s`, as when a register is given by the wrong option. `show Sunrise/Stupice` then gives Stupice
   1/2, and not 3/4, with no warning. With a slash for the x, the run stops. Should it stop for an x?
3. **A variety's small number can be taken for a rank.** `A/B/2/C` is read as `A/B//C`. If 2 was a
   variety, it's lost, and an ambiguous label is accepted. Should `/2/` be refused?
4. **What only looks like a spaced x is still one founder at 100%.** That goes for `A ✕ B`, `A ｘ B`,
   the Cyrillic `A х B`, and `A x B` with a zero-width space or a soft hyphen beside the x. The last
   looks just like a cross on screen. Should these be refused, as look-alikes of `/` and `*` are?
5. **A label with no x can now be refused.** With the synonyms `Fragaria × ananassa = Strawberry`,
   `show Strawberry/B` exits with 1, though the ticket says that it keeps its answer. The message gives
   a remedy. This is the open question in NOTES.md, and is best decided along with 1 and 2.
6. **One variety can become two founders.** A note does that in `A/B #2 in the bed`, and a missing
   space does in `No.8156/No. 8156`. There's no warning, but the table shows each spelling.

## 2027-01-07, at 8e15d5b
One bug found, a small one. This review looked where the one above didn't.

### Bug
1. **Some East Asian brackets aren't checked, and the table is wrong with no warning.**
   - Input: `pedigree show '〖A/B〗//B'`.
   - Right answer: the label is rejected for its bracket, with exit 1, as `【A/B】//B` is. NOTES.md says
     that a name's brackets have to close, and that "East Asian brackets count too".
   - What it did: it exited with 0, and gave `B` 1/2, `〖A` 1/4 and `B〗` 1/4. The member meant B 3/4
     and A 1/4.
   - The same goes for `〘 〙`, `〚 〛` and the full-width `｟ ｠`, and for `⟨ ⟩`, which looks like the `〈 〉`
     that's refused. `cross` and the register accept such labels too. `〖A x B〗/B` even gets another
     tree than was meant, `〖A//B〗/B`, where `【A x B】/B` is rejected.

### What was tried
- Every printable or invisible character of Unicode 14, apart from private ones, in a name: which are
  refused, which match each other, and that the label reads back. Every opening bracket, unclosed.
- 400,000 random labels of accents, emoji, invisible characters and notation. None caused a panic,
  and every label in the 128,000 drawings read back. Such text also went through 4,000 crosses, and
  4,000 synonym lists and registers.
- `cross` fed its own label for 260 seasons, 20 times over, with runs of more than 100 backcrosses.
  The shares matched exact fractions. Equal shares kept their order in labels of up to 32,768 names.
- The command line: labels without quotes, options on both sides of the command, names that begin
  with a dash, and arguments and file names that aren't UTF-8.
- Typing at a terminal, closed standard streams, a named pipe that's slow to start, lists joined by
  `cat`, and output appended to the file that's being read.
- Size: 300,000 labels with CR line ends, 300,000 rejected ones, a register of 200,000 entries, and a
  name with 200,000 accents. Each took under 2 s.

### For the owner to decide
Nothing rules these out, but each gives a misleading table and exits with 0. Worst first. They go on
from the six above, which are still open.

7. **Quotation marks become part of a name.** Catalogues put a variety in single quotes. With the
   register `Sunrise = Brandywine/Stupice`, the label `'Sunrise' x 'Stupice'` has the founders
   `'Sunrise'` and `'Stupice'` at 1/2 each, where Stupice should have 3/4. A line of a file that's
   quoted whole, `"Brandywine/Stupice//Stupice"`, has three founders, with both `Stupice"` and
   `Stupice`. Should quotes around a name be ignored, and an unclosed double quote be refused?
8. **Any stray argument of `show` is a label.** `show -r *.reg Dawn/Stupice` reads only the first
   register, and shows the second file's name as a founder. If Dawn's entry was in it, Dawn is a founder
   too. Without quotes, `show Brandywine x Stupice` gives three tables at 100%, one of them for `x`.
   `show packets.txt` and `show -` each give a founder of that name, and read no labels. Should `show`
   warn of an argument that's a file's name, a lone x or a dash?
9. **A raised number isn't a backcross.** Breeders' books also write `A*3/B` as `A³/B`. That's read as
   a variety called `A³` at 1/2, where A should have 7/8. Should it be refused, as `A∗3/B` is?
10. **A fraction in a name is a cross.** `Danvers 1/2 Long` has the founders `Danvers 1` and `2 Long`.
    That follows the notation, but README.md's slips don't mention it, or the remedy, `Danvers ½ Long`.
