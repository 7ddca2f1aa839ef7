// What a label's text says, for claims. This is the notation that label.stet has to follow.
import unicode
import ./names

// The whole number that some text gives, which may have spaces around it.
pub spec fn number_in(text: [u8]) -> Int? {
  opaque

  if text.size > Size.max_items() or not is_utf8(text) { return none }

  digits = unicode.trim(text).bytes
  if digits.size > 0 and every b in digits { '0' <= b <= '9' } {
    value_of_digits(digits, 10)
  } else {
    none
  }
}

// A word is what stands between two runs of slashes, such as `2*A*3`. This is its 2.
pub spec fn star_before(word: [u8]) -> Int? {
  opaque

  if word.cut('*') is (digits, some(_)) { number_in(digits) } else { none }
}

// This is its `A*3`.
pub spec fn from_name(word: [u8]) -> [u8] {
  if star_before(word) is none { word } else { word[word.find_or_end('*') + 1..] }
}

// This is its 3.
pub spec fn star_after(word: [u8]) -> Int? {
  opaque

  if from_name(word).cut('*') is (_, some(digits)) { number_in(digits) } else { none }
}

// This is its A, or none if what's left without the stars isn't a name.
pub spec fn name_in(word: [u8]) -> Text? {
  opaque

  rest = from_name(word)
  names.parsed(if star_after(word) is none { rest } else { rest.cut('*').0 })
}

pub spec fn is_dose(star: Int?) -> Bool { 1 <= (star else 1) <= 0xffff_ffff }

pub spec fn is_word(word: [u8]) -> Bool {
  name_in(word) is not none and is_dose(star_before(word)) and is_dose(star_after(word))
}
