// Draws a family tree, with each cross above its two parents.
import ./label
import ./pedigree { Dose, Pedigree }

pub fn draw(tree: Pedigree) -> Text {
  var out = "{label.write(tree)}\n", margin = ""
  add_parents(edit out, edit margin, tree)
  out
}

table Role | branch: Str | below: Str {
  seed     | "├─ "       | "│  "
  pollen   | "└─ "       | "   "
}

fn add_parents(edit out: Text, edit margin: Text, tree: Pedigree) {
  :cross(seed, pollen, doses) = tree else return
  add_parent(edit out, edit margin, seed, :seed, doses.seed)
  add_parent(edit out, edit margin, pollen, :pollen, doses.pollen)
}

// A repeated parent is drawn once. Drawing every use would multiply the tree at each star.
fn add_parent(edit out: Text, edit margin: Text, parent: Pedigree, role: Role, dose: Dose) {
  repeats = if dose > 1 { ", {dose} times" } else { "" }
  out.add("{margin}{role.branch}{role.name}{repeats}: {label.write(parent)}\n")

  width = margin.size
  margin.add(role.below)
  add_parents(edit out, edit margin, parent)
  margin.truncate(width)
}
