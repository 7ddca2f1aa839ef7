// What `show` prints for one pedigree: its tree, and a table of its founders' shares.
import big { Nat }
import unicode
import ./drawing
import ./pedigree { Pedigree }
import ./shares { Shares }

pub fn of(tree: Pedigree) -> Text { "{drawing.draw(tree)}\n{share_table(shares.of(tree))}" }

// The largest share comes first, and equal ones keep the label's order.
fn share_table(found: Shares) -> Text {
  var founders = found.parts.entry_list()
  founders.sort_with((a, b) => a.value.compare(b.value) > 0)

  var rows: List<List<Text>> = [["Founder", "Share", "Exactly"]]
  for founder in founders {
    parts = founder.value
    rows.push([founder.key, percent(parts, found.generations), fraction(parts, found.generations)])
  }

  unicode.format_table(rows, [:left, :right])
}

// Writes parts / 2^generations in its lowest terms.
fn fraction(parts: Nat, generations: Size) -> Text {
  halvings = parts.trailing_zeros() else panic("every founder has a share")
  if halvings == generations { return "1" }

  "{parts.shr(halvings)}/{Nat.from_u64(1).shl(generations - halvings)}"
}

// Rounds parts / 2^generations to a tenth of a percent, with halves going up. A trace of a founder
// never shows as 0%, and nor does what's left show as 100%.
fn percent(parts: Nat, generations: Size) -> Text {
  whole = Nat.from_u64(1).shl(generations)
  rounded = parts.mul(Nat.from_u64(2000)).add(whole).shr(generations + 1)
  tenths = rounded.to_u64() else panic("no share is more than the whole")
  if tenths == 0 { return "<0.1%" }
  if tenths == 1000 and parts != whole { return ">99.9%" }

  "{tenths / 10}.{tenths % 10}%"
}
