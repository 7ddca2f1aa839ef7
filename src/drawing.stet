// Draws a family tree, with each cross above its two parents.
import ./label
import ./pedigree { Dose, Pedigree }
import ./register { Register }

// `drawn` has the named lines whose parents are already in the drawing.
type Drawing { out: Text = "", margin: Text = "", drawn: Set<Text> = Set() }

pub fn draw(tree: Pedigree, register: Register) -> Text {
  var drawing = Drawing {}
  drawing.add_plant(register, tree)
  drawing.out
}

table Role | branch: Str | below: Str {
  seed     | "├─ "       | "│  "
  pollen   | "└─ "       | "   "
}

fn Drawing.add_plant(edit self, register: Register, tree: Pedigree) {
  @out.add(label.write(tree))
  if tree is :founder(name) and register.pedigree_of(name) is some(own) and @drawn.add(name) {
    @out.add(" = ")
    @add_plant(register, own)
    return
  }

  @out.add("\n")
  :cross(seed, pollen, doses) = tree else return
  @add_parent(register, seed, :seed, doses.seed)
  @add_parent(register, pollen, :pollen, doses.pollen)
}

// A repeated parent is drawn once. Drawing every use would multiply the tree at each star.
fn Drawing.add_parent(edit self, register: Register, parent: Pedigree, role: Role, dose: Dose) {
  repeats = if dose > 1 { ", {dose} times" } else { "" }
  above = if parent is :founder(name) and @drawn.has(name) { ", drawn above" } else { "" }
  @out.add("{@margin}{role.branch}{role.name}{repeats}{above}: ")

  width = @margin.size
  @margin.add(role.below)
  @add_plant(register, parent)
  @margin.truncate(width)
}
