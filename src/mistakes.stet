// A mistake in the synonym list or the register. It stops the run, since every share could depend
// on it.
import ./label
import ./names
import ./varieties

// `place` tells the user where it is, as in `old.txt, line 2`.
pub data Mistake { place: Text, problem: Problem }

pub type Problem =
  | not_utf8
  | synonyms(varieties.BadEntry)
  | not_one_equals_sign
  | name(names.BadName)
  | label(typed: Text, why: label.BadLabel)
  | no_cross
  | second_pedigree(name: Text, first_place: Text)
  | own_ancestor(name: Text)
  | too_deep

pub fn Problem.message(self) -> Text {
  match self {
    :not_utf8 => "the text isn't UTF-8"
    :synonyms(why) => why.message()
    :not_one_equals_sign => "expected a name, one = and a label, as in Sunrise = Brandywine/Stupice"
    :name(problem) => problem.message
    :label(typed, why) => why.explain(typed)
    :no_cross => "the label has no cross, and another name for a variety goes in the synonym list"
    :second_pedigree(name, first_place) => "\"{name}\" already has a pedigree, at {first_place}"
    :own_ancestor(name) => "\"{name}\" is its own ancestor"
    :too_deep => label.Reason.too_deep.message()
  }
}
