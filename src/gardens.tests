// Generated registers, and a slow, plain version of how they're drawn. It uses none of the
// program's own code.
import ./model
import ./samples { FewTimes, Sample, Variety }

// `seed` and `pollen` each pick an earlier plant. A cross with a `position` is a named line, and
// that says where its entry goes.
pub data Bred { seed: u8, pollen: u8, times: FewTimes, repeats_seed: Bool, position: u8? }

// Plants are numbered with the varieties first, and then the crosses.
pub data Garden { crosses: List<Bred> } where crosses.size <= 8

const first_cross = Variety.all.size

pub fn Garden.plants(self) -> Int { first_cross + @crosses.size }

data Parent { plant: Int, times: FewTimes }

fn Garden.parents(self, plant: Int) -> (Parent, Parent)? {
  bred = try @crosses.get(plant - first_cross)
  (left, right) = if bred.repeats_seed { (bred.times, 1) } else { (1, bred.times) }
  (
    Parent { plant: plant - 1 - Int(bred.seed) % plant, times: left },
    Parent { plant: plant - 1 - Int(bred.pollen) % plant, times: right },
  )
}

fn Garden.position(self, plant: Int) -> u8? { (try @crosses.get(plant - first_cross)).position }

fn Garden.is_named(self, plant: Int) -> Bool { @position(plant) is not none }

pub fn Garden.full_form(self, plant: Int) -> Sample {
  (seed, pollen) = @parents(plant) else return :founder(Variety.all[plant])
  (left, right) = (@full_form(seed.plant), @full_form(pollen.plant))
  if seed.times > 1 { return :seed_repeated(left, right, seed.times) }

  :pollen_repeated(left, right, pollen.times)
}

pub fn Garden.label(self, plant: Int) -> Text {
  if @is_named(plant) { "P{plant}" } else { @pedigree(plant) }
}

fn Garden.rank(self, plant: Int) -> Int {
  (seed, pollen) = @parents(plant) else return 0
  ranks =
    [seed.plant, pollen.plant].map(parent => if @is_named(parent) { 0 } else { @rank(parent) })
  1 + max(ranks[0], ranks[1])
}

fn Garden.pedigree(self, plant: Int) -> Text {
  (seed, pollen) = @parents(plant) else return model.typed(@full_form(plant), :usual)
  rank = @rank(plant)
  slashes = if rank <= 2 { "/".repeat(rank) } else { "/{rank}/" }
  left = if seed.times > 1 { "*{seed.times}" } else { "" }
  right = if pollen.times > 1 { "{pollen.times}*" } else { "" }
  [@label(seed.plant), left, slashes, right, @label(pollen.plant)].join("")
}

// In an entry's label, the named lines are in lower case, and A goes by its synonym.
pub fn Garden.register(self) -> Text {
  named = List.filled_by(@plants(), plant => plant).filter(plant => @is_named(plant))
  named
    .sorted_by(plant => @position(plant) else panic("it's named"))
    .map(plant => "P{plant} = {@pedigree(plant).replace("P", "p").replace("A", "B")}\n")
    .join("")
}

pub fn Garden.drawing(self, plant: Int, edit drawn: Set<Int>) -> List<Text> {
  var lines: List<Text> = [@label(plant)]
  (seed, pollen) = @parents(plant) else return lines
  if @is_named(plant) {
    if not drawn.add(plant) { return lines }
    lines[0].add(" = {@pedigree(plant)}")
  }

  for (parent, branch, margin) in [(seed, "├─ seed", "│  "), (pollen, "└─ pollen", "   ")] {
    repeats = if parent.times > 1 { ", {parent.times} times" } else { "" }
    above = if drawn.has(parent.plant) { ", drawn above" } else { "" }
    for index, line in @drawing(parent.plant, edit drawn) {
      lines.push(if index == 0 { "{branch}{repeats}{above}: {line}" } else { "{margin}{line}" })
    }
  }

  lines
}
