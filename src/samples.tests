// Generated pedigrees for other tests.
import ./pedigree { Doses, Pedigree }

// There are only a few, so that they recur. Some have digits where a label has its own.
pub table Variety | text: Str {
  a               | "A"
  b               | "B"
  line_two        | "Line 2"
  four_winds      | "4 Winds"
}

pub type FewTimes = Int where 1 <= it <= 3

pub type Sample =
  | founder(Variety)
  | seed_repeated(Sample, Sample, FewTimes)
  | pollen_repeated(Sample, Sample, FewTimes)

pub fn Sample.tree(self) -> Pedigree {
  match self {
    :founder(variety) => :founder(variety.text)
    :seed_repeated(seed, pollen, times) => :cross(seed.tree(), pollen.tree(), Doses { seed: times })
    :pollen_repeated(seed, pollen, times) =>
      :cross(seed.tree(), pollen.tree(), Doses { pollen: times })
  }
}
