// A plant's family tree.

// How many times a parent was used in a row. Any number that fits in 32 bits will do.
pub type Dose = Int where 1 <= it <= 0xffff_ffff

// A plain cross uses each parent once. In a backcross, the offspring is crossed again and again
// with one of them.
pub data Doses { seed: Dose = 1, pollen: Dose = 1 } where seed == 1 or pollen == 1

pub type Pedigree = founder(name: Text) | cross(seed: Pedigree, pollen: Pedigree, doses: Doses)

// How many crosses were made, one after another.
pub fn Doses.generations(self) -> Dose { max(@seed, @pollen) }
