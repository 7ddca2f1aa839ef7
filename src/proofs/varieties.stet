// Why renaming a tree changes nothing but its names.
part of varieties

// Names that are met later don't change how an earlier tree is printed.
pub proof fn settled_tree_stays(earlier: Varieties, later: Varieties, tree: Pedigree) {
  require earlier.has_met(tree), later.keeps_names_of(earlier)
  claim later.has_met(tree) and later.tree_of(tree) == earlier.tree_of(tree)

  if tree is :cross(seed, pollen, _) {
    settled_tree_stays(earlier, later, seed)
    settled_tree_stays(earlier, later, pollen)
  }
}

pub proof fn renaming_keeps_family(known: Varieties, tree: Pedigree) {
  claim family_of(known.tree_of(tree)) == known.renamed_family(family_of(tree))

  if tree is :cross(seed, pollen, doses) {
    renaming_keeps_family(known, seed)
    renaming_keeps_family(known, pollen)
    renaming_keeps_runs(known, family_of(seed), family_of(pollen), doses.generations())
  }
}

proof fn renaming_keeps_runs(known: Varieties, seed: Family, pollen: Family, times: Int) {
  claim known.renamed_family(seed_repeated(seed, pollen, times))
    == seed_repeated(known.renamed_family(seed), known.renamed_family(pollen), times)
  claim known.renamed_family(pollen_repeated(seed, pollen, times))
    == pollen_repeated(known.renamed_family(seed), known.renamed_family(pollen), times)

  if times > 0 { renaming_keeps_runs(known, seed, pollen, times - 1) }
}
