// The pedigree of a new cross.
import ./label
import ./pedigree {
  Dose, Doses, Family, Pedigree, family_of, has_tidy_names, levels_of, pollen_repeated,
  seed_repeated,
}

// Crosses two plants, with a star wherever a parent is used again in the same role.
pub fn cross(seed: Pedigree, pollen: Pedigree) -> Pedigree {
  claim family_of(result) == :offspring(family_of(seed), family_of(pollen))
  claim if has_tidy_names(seed) and has_tidy_names(pollen) { has_tidy_names(result) }

  // However its runs are joined or left apart, a cross adds at most one level.
  claim levels_of(result) <= 1 + max(levels_of(seed), levels_of(pollen))

  with_stars(:cross(seed, pollen, Doses {}))
}

// Returns the same family tree, so that `A/B//B` becomes `A/2*B`.
fn with_stars(tree: Pedigree) -> Pedigree {
  claim family_of(result) == family_of(tree)
  claim if has_tidy_names(tree) { has_tidy_names(result) }
  claim levels_of(result) <= levels_of(tree)

  match tree {
    :founder(_) => tree
    :cross(seed, pollen, doses) => joined(with_stars(seed), with_stars(pollen), doses)
  }
}

// If this cross goes on with a run of crosses that made one of its parents, it joins that run.
fn joined(take seed: Pedigree, take pollen: Pedigree, doses: Doses) -> Pedigree {
  claim family_of(result) == family_of(:cross(old seed, old pollen, doses))
  claim if has_tidy_names(old seed) and has_tidy_names(old pollen) { has_tidy_names(result) }
  claim levels_of(result) <= 1 + max(levels_of(old seed), levels_of(old pollen))

  if pollen is :cross(repeated, donor, earlier) and doses.pollen == 1 and earlier.pollen == 1 {
    if repeated == seed and Dose.of(doses.seed + earlier.seed) is some(total) {
      proof runs_add_up(family_of(seed), family_of(donor), earlier.seed, doses.seed)
      return :cross(seed, donor, Doses { seed: total })
    }
  }

  if seed is :cross(donor, repeated, earlier) and doses.seed == 1 and earlier.seed == 1 {
    if repeated == pollen and Dose.of(doses.pollen + earlier.pollen) is some(total) {
      proof runs_add_up(family_of(pollen), family_of(donor), earlier.pollen, doses.pollen)
      return :cross(donor, pollen, Doses { pollen: total })
    }
  }

  :cross(seed, pollen, doses)
}

proof fn runs_add_up(repeated: Family, donor: Family, first: Int, second: Int) {
  require first >= 0, second >= 0
  claim seed_repeated(repeated, seed_repeated(repeated, donor, first), second)
    == seed_repeated(repeated, donor, first + second)
  claim pollen_repeated(pollen_repeated(donor, repeated, first), repeated, second)
    == pollen_repeated(donor, repeated, first + second)

  if second > 0 { runs_add_up(repeated, donor, first, second - 1) }
}

// Two plants of different families never give the same pedigree when their roles are swapped.
pub proof fn reverse_is_distinct(a: Pedigree, b: Pedigree) {
  require family_of(a) != family_of(b)
  claim cross(a, b) != cross(b, a)
}

// The text of a new label reads back as just its two packets, each in its own role.
pub proof fn label_reads_back(seed: Pedigree, pollen: Pedigree) {
  require has_tidy_names(seed), has_tidy_names(pollen)
  claim if label.write(cross(seed, pollen)) returns text {
    if label.read(text) returns back {
      family_of(back) == :offspring(family_of(seed), family_of(pollen))
    }
  }
}

// So no label that can be read is written for both a cross and its reverse.
pub proof fn reverse_has_another_label(a: Pedigree, b: Pedigree) {
  require has_tidy_names(a), has_tidy_names(b), family_of(a) != family_of(b)
  claim if label.write(cross(a, b)) returns text {
    if label.write(cross(b, a)) returns reversed {
      if label.read(text) returns _ { text != reversed }
    }
  }
}
