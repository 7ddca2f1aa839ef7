// What `show` prints for one pedigree: its tree, and a table of its founders' shares.
import big { Nat, power }
import unicode
import ./drawing
import ./pedigree { Pedigree, family_of }
import ./register { Register }
import ./shares { ancestors }

pub fn of(tree: Pedigree, register: Register) -> Text {
  "{drawing.draw(tree, register)}\n{share_table(tree, register)}"
}

fn share_table(tree: Pedigree, register: Register) -> Text {
  var cells: List<List<Text>> = [["Founder", "Share", "Exactly"]]
  for row in founder_rows(tree, register) { cells.push([row.name, row.percent, row.fraction]) }
  unicode.format_table(cells, [:left, :right])
}

// One founder's row of the table, as it's printed.
data FounderRow { name: Text, percent: Text, fraction: Text }

// The numbers that a reader sees above and below a fraction's slash.
spec fn above(fraction: [u8]) -> Int { value_of_digits(fraction.cut('/').0, 10) }

spec fn below(fraction: [u8]) -> Int {
  if fraction.cut('/').1 is some(digits) { value_of_digits(digits, 10) } else { 1 }
}

// What a printed fraction comes to, if one is `whole` parts. It's none unless that's exact.
spec fn in_parts(fraction: [u8], whole: Int) -> Int? {
  opaque

  if below(fraction) <= 0 or whole % below(fraction) != 0 { return none }
  above(fraction) * (whole / below(fraction))
}

// The largest share comes first, and equal ones keep the full form's order.
fn founder_rows(tree: Pedigree, register: Register) -> List<FounderRow> {
  spec family = family_of(register.full_form(tree))
  spec generations = shares.of(tree, register).generations
  spec whole = power(2, generations)

  // The printed fractions total one, and each is its variety's share of the ancestors.
  claim result.sum(row => in_parts(row.fraction, whole) else 0) == whole
  claim every row in result {
    in_parts(row.fraction, whole) == ancestors(family, row.name, generations)
  }

  // Every founder has one row, and nobody else has any.
  claim every name: Text {
    result.count(row => row.name == name)
      == if ancestors(family, name, generations) > 0 { 1 } else { 0 }
  }

  found = shares.of(tree, register)
  var founders = found.parts.entry_list()
  founders.sort_with((a, b) => a.value.compare(b.value) > 0)

  var rows = List<FounderRow>()
  for at, founder in founders {
    invariant rows.size == at
    invariant every i in 0..at {
      rows[i].name == founders[i].key
        and in_parts(rows[i].fraction, whole) == founders[i].value.value()
    }

    rows.push(FounderRow {
      name: founder.key,
      percent: percent(founder.value, found.generations),
      fraction: fraction(founder.value, found.generations),
    })
  }

  spec entries = found.parts.entry_list()
  proof permutation_sum(founders, entries, entry => entry.value.value())
  prove rows.map(row => in_parts(row.fraction, whole) else 0)
    == founders.map(entry => entry.value.value())
  prove entries.sum(entry => entry.value.value()) == whole
  prove rows.sum(row => in_parts(row.fraction, whole) else 0)
    == founders.sum(entry => entry.value.value())
  prove every entry in founders { found.parts.get(entry.key) == entry.value }
  prove every name: Text {
    rows.count(row => row.name == name) == if found.parts.has(name) { 1 } else { 0 }
  } by {
    prove rows.count(row => row.name == name) == founders.count(entry => entry.key == name)
    prove founders.count(entry => entry.key == name) == entries.count(entry => entry.key == name)
    prove entries.count(entry => entry.key == name) == if found.parts.has(name) { 1 } else { 0 }
  }

  rows
}

// Writes parts / 2^generations in its lowest terms.
fn fraction(parts: Nat, generations: Size) -> Text {
  claim in_parts(result, power(2, generations)) == parts.value()
  claim result
    == decimal(above(result)) + if below(result) == 1 { "" } else { "/" + decimal(below(result)) }

  // What's below divides a power of two, so two is the only factor that they could share.
  claim above(result) % 2 == 1 or below(result) == 1

  halvings = common_halvings(parts, generations)
  top = parts.shr(halvings)
  proof big.exponents_add(2, generations - halvings, halvings)
  proof big.division_is_unique(
    power(2, generations),
    power(2, generations - halvings),
    power(2, halvings),
    0,
  )
  proof fraction_reads_back(top.value(), power(2, generations - halvings))
  if halvings == generations { return top.decimal() }

  "{top.decimal()}/{Nat.from_u64(1).shl(generations - halvings).decimal()}"
}

proof fn fraction_reads_back(top: Int, bottom: Int) {
  require top >= 0, bottom >= 0

  spec text = decimal(top) + "/" + decimal(bottom)
  claim above(text) == top and below(text) == bottom
  claim above(decimal(top)) == top and below(decimal(top)) == 1
}

// How many times two divides both `parts` and 2^generations.
fn common_halvings(parts: Nat, generations: Size) -> Size {
  claim result <= generations and parts.value() % power(2, result) == 0
  claim result == generations or parts.value() / power(2, result) % 2 == 1

  // `trailing_zeros` is fast but isn't proved, so it only says where to start.
  guess = min(parts.trailing_zeros() else 0, generations)
  var halvings = if guess >= 0 and parts.low_bits(guess).is_zero() { guess } else { 0 }
  while halvings < generations and not parts.has_bit(halvings) {
    // All of the lower bits are zero.
    invariant 0 <= halvings <= generations and parts.value() % power(2, halvings) == 0

    halvings += 1
  }

  halvings
}

// Rounds parts / 2^generations to a tenth of a percent, with halves going up. A trace of a founder
// never shows as 0%, and nor does what's left show as 100%.
fn percent(parts: Nat, generations: Size) -> Text {
  whole = Nat.from_u64(1).shl(generations)
  rounded = parts.mul(Nat.from_u64(2000)).add(whole).shr(generations + 1)
  tenths = rounded.to_u64() else panic("no share is more than the whole")
  if tenths == 0 { return "<0.1%" }
  if tenths == 1000 and parts != whole { return ">99.9%" }

  "{tenths / 10}.{tenths % 10}%"
}
