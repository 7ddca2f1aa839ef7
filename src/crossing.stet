// The pedigree of a new cross.
import ./pedigree { Dose, Doses, Pedigree }

// Crosses two plants, with a star wherever a parent is used again in the same role.
pub fn cross(seed: Pedigree, pollen: Pedigree) -> Pedigree {
  with_stars(:cross(seed, pollen, Doses {}))
}

// Returns the same family tree, so that `A/B//B` becomes `A/2*B`.
fn with_stars(tree: Pedigree) -> Pedigree {
  match tree {
    :founder(_) => tree
    :cross(seed, pollen, doses) => joined(with_stars(seed), with_stars(pollen), doses)
  }
}

// If this cross goes on with a run of crosses that made one of its parents, it joins that run.
fn joined(take seed: Pedigree, take pollen: Pedigree, doses: Doses) -> Pedigree {
  if pollen is :cross(repeated, donor, earlier) and doses.pollen == 1 and earlier.pollen == 1 {
    if repeated == seed and Dose.of(doses.seed + earlier.seed) is some(total) {
      return :cross(seed, donor, Doses { seed: total })
    }
  }

  if seed is :cross(donor, repeated, earlier) and doses.seed == 1 and earlier.seed == 1 {
    if repeated == pollen and Dose.of(doses.pollen + earlier.pollen) is some(total) {
      return :cross(donor, pollen, Doses { pollen: total })
    }
  }

  :cross(seed, pollen, doses)
}
