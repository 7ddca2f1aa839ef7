import ./label
import ./samples { Sample }

fn table_for(text: Str) -> Text { share_table(label.read(text), Register()) }

test "shares are in their lowest terms, with the largest first" {
  expect table_for("桃太郎/B//C/3/Sungold/C") == """
    Founder  Share  Exactly
    C        50.0%  1/2
    Sungold  25.0%  1/4
    桃太郎   12.5%  1/8
    B        12.5%  1/8

    """
}

test "a wheat breeder's pedigree gets the shares that were worked out by hand" {
  expect table_for("BABAX/LR42//BABAX*2/3/VIVITSI") == """
    Founder  Share  Exactly
    BABAX    56.3%  9/16
    VIVITSI  25.0%  1/4
    LR42     18.8%  3/16

    """
}

test "only a sole founder has 100%, and none has 0%" {
  expect table_for("A/A") == "Founder   Share  Exactly\nA        100.0%  1\n"
  expect table_for("A*11/B") == """
    Founder   Share  Exactly
    A        >99.9%  2047/2048
    B         <0.1%  1/2048

    """
}

test "a percentage is rounded to the nearest tenth" {
  expect percent(Nat.from_u64(1), 4) == "6.3%"
  expect percent(Nat.from_u64(1), 5) == "3.1%"
  expect percent(Nat.from_u64(1), 10) == "0.1%"
  expect percent(Nat.from_u64(1023), 10) == "99.9%"
}

fn number(digits: Str) -> Nat {
  Nat.parse_decimal(digits) else panic("{digits} isn't a number")
}

test "the fractions that are printed are in their lowest terms, and total one" (sample: Sample) {
  one = Nat.from_u64(1)
  var total_above = Nat.zero(), total_below = one
  for row in share_table(sample.tree(), Register()).lines()[1..] {
    (left, right) = (row.words().last() else "").cut('/')
    above = number(left)
    below = number(right else "1")
    expect above.gcd(below) == one
    total_above = total_above.mul(below).add(above.mul(total_below))
    total_below = total_below.mul(below)
  }

  expect total_above == total_below
}
