// Says which letters are the endings of 1st, 2nd, 3rd and 50th.
import unicode
import ./alphabet { is_letter_or_digit }

// Whether the character at this place is part of an ordinal's ending.
pub fn is_in_ending(characters: [Text], at: Int) -> Bool {
  require 0 <= at < characters.size

  // No other letter is ever raised, and none is unless a digit is one or two places before it.
  claim if result { characters[at] is "s" | "t" | "n" | "d" | "r" | "h" }
  claim if result {
    (at >= 1 and is_digit(characters[at - 1])) or (at >= 2 and is_digit(characters[at - 2]))
  }

  starts_ending(characters, at) or starts_ending(characters, at - 1)
}

fn starts_ending(characters: [Text], at: Int) -> Bool {
  1 <= at < characters.size - 1
    and is_ending(characters[at], characters[at + 1])
    and is_digit(characters[at - 1])
    and not (characters.get(at + 2) is some(next) and is_letter_or_digit(next))
}

table is_ending(first: Str, second: Str) -> Bool {
  "s"        | "t" => true
  "n" or "r" | "d" => true
  "t"        | "h" => true
  _          | _   => false
}

// A digit that has a mark on it, such as a keycap, doesn't count.
fn is_digit(character: Str) -> Bool { unicode.trim_where(character, unicode.is_digit).is_empty() }
