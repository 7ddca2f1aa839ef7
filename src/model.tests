// A slow, plain version of what `show` prints. It uses none of the program's own code.
import big { Nat }
import ./samples { Sample, Variety }

// With this list, B is another name of A.
pub const synonyms = "A = B\nLine 2 = L2\n"

fn preferred(variety: Variety) -> Str {
  if variety is :b { "A" } else { variety.text }
}

data Cross { seed: Sample, seed_times: Int, pollen: Sample, pollen_times: Int }

fn last_cross(sample: Sample) -> Cross? {
  match sample {
    :founder(_) => none
    :seed_repeated(seed, pollen, times) => Cross {
      seed,
      seed_times: times,
      pollen,
      pollen_times: 1,
    }
    :pollen_repeated(seed, pollen, times) => Cross {
      seed,
      seed_times: 1,
      pollen,
      pollen_times: times,
    }
  }
}

fn rank(sample: Sample) -> Int {
  cross = last_cross(sample) else return 0
  1 + max(rank(cross.seed), rank(cross.pollen))
}

// The ways that a member might type a label.
pub type Style = usual | spaced | all_slashes | all_numbers | skipping_ranks | synonyms

pub fn typed(sample: Sample, style: Style) -> Text {
  if sample is :founder(variety) {
    if style is :usual { return preferred(variety) }
    return if style is :synonyms and variety is :line_two { "l2" } else { variety.text }
  }

  cross = last_cross(sample) else panic("it isn't a founder")
  gap = if style is :spaced { " " } else { "" }
  count = rank(sample)
  slashes = match style {
    :all_slashes => "/".repeat(count)
    :skipping_ranks => "/".repeat(2 * count)
    :all_numbers if count >= 2 => "/{count}/"
    else => if count <= 2 { "/".repeat(count) } else { "/{gap}{count}{gap}/" }
  }

  left = if cross.seed_times > 1 { "*{gap}{cross.seed_times}" } else { "" }
  right = if cross.pollen_times > 1 { "{cross.pollen_times}{gap}*" } else { "" }
  [typed(cross.seed, style), left, slashes, right, typed(cross.pollen, style)].join(gap)
}

// The lines of the family tree.
pub fn drawing(sample: Sample) -> List<Text> {
  var lines: List<Text> = [typed(sample, :usual)]
  cross = last_cross(sample) else return lines
  for (parent, times, branch, margin) in [
    (cross.seed, cross.seed_times, "├─ seed", "│  "),
    (cross.pollen, cross.pollen_times, "└─ pollen", "   "),
  ] {
    repeats = if times > 1 { ", {times} times" } else { "" }
    for index, line in drawing(parent) {
      lines.push(if index == 0 { "{branch}{repeats}: {line}" } else { "{margin}{line}" })
    }
  }

  lines
}

// Returns a variety's share of `whole`, which has to be even enough to halve at every cross.
fn share(sample: Sample, name: Str, whole: Nat) -> Nat {
  match sample {
    :founder(variety) => if preferred(variety) == name { whole } else { Nat.zero() }
    :seed_repeated(repeated, other, times) | :pollen_repeated(other, repeated, times) => {
      parent = share(repeated, name, whole)
      var offspring = share(other, name, whole)
      for _ in 0..times { offspring = offspring.add(parent).shr(1) }
      offspring
    }
  }
}

fn founders(sample: Sample) -> List<Text> {
  if sample is :founder(variety) { return [preferred(variety)] }

  cross = last_cross(sample) else panic("it isn't a founder")
  var found = founders(cross.seed)
  for name in founders(cross.pollen) { found.push_unique(name) }
  found
}

fn quotient(above: Nat, below: Nat) -> Nat { above.div_rem(below)?.quotient else panic("by zero") }

fn share_line(name: Str, part: Nat, whole: Nat) -> Text {
  if part == whole { return "{name} 100.0% 1" }

  hundredths = quotient(part.mul(Nat.from_u64(10_000)), whole).to_u64() else panic("over 100%")
  tenths = (hundredths + 5) / 10
  percent = match tenths {
    0 => "<0.1"
    1000 => ">99.9"
    else => "{tenths / 10}.{tenths % 10}"
  }

  common = part.gcd(whole)
  "{name} {percent}% {quotient(part, common)}/{quotient(whole, common)}"
}

// The lines of the table of shares, with single spaces between their words.
pub fn share_lines(sample: Sample) -> List<Text> {
  whole = Nat.from_u64(1).shl(3 * rank(sample))
  var names = founders(sample)
  names.sort_with((a, b) => share(sample, a, whole).compare(share(sample, b, whole)) > 0)
  names.map(name => share_line(name, share(sample, name, whole), whole))
}
