// The reasons that a label is rejected for, as a member reads them.
pub const ambiguous = "ambiguous: two crosses rank equally, so either could be the last"
pub const stray_star = "a star and its number go between a parent and its slashes: A*2/B or A/2*B"

pub const bad_rank =
  "this number can't be a slash count here, and a variety is written as in No. 8156"

pub const bad_dose = "a star's number has to be from 1 to 100"
pub const too_deep = "the family tree is more than 4,096 levels deep"
pub const number = "a name can't be just a number, so write it as in No. 8156"

pub const stray_hash =
  "a comment needs its own line that begins with # and a space, and a number is written as in #2"

pub const bracket = "a bracket has to close within one name, since only slashes group crosses"
pub const read_as_cross = "a name with an x between spaces would be read as a cross, so close up a space, as in Mentha ×piperita"

pub const quotation =
  "a name can't begin with a quotation mark, though one pair may go around all of it"

pub const like_x =
  "a word here only looks like an x, so for a cross type a plain one, or else close up a space"

pub const raised =
  "a name can't begin or end with a raised digit, so write a backcross with a star, as in A*3/B"
