// The Welsh alphabet, in which some letters are written with two characters.
import unicode
import ./words

// The alphabet's own pairs, and those that nasal changes make (mh, nh and the end of ngh).
const pairs: List<Text> = ["ch", "dd", "ff", "gh", "ll", "mh", "ng", "nh", "ph", "rh", "th"]

// Whether the last character of `start` and the first of `rest` are read as one letter.
pub spec fn meet_in_one_letter(start: [u8], rest: [u8]) -> Bool {
  match (start.last(), rest.first()) {
    (some('c' | 'g' | 'm' | 'n' | 'p' | 'r' | 't'), some('h')) => true
    (some('d'), some('d')) | (some('f'), some('f')) | (some('l'), some('l')) => true
    (some('n'), some('g')) => true
    else => false
  }
}

// Returns true if putting these side by side makes one letter of two, as c and hwaer would.
pub fn fuses(start: Str, rest: Str) -> Bool {
  claim result == meet_in_one_letter(start, rest)

  pairs.any(pair => start.ends_with(pair[..1]) and rest.starts_with(pair[1..]))
}

// Returns a lower-case word's first letter, without its accent.
pub fn first(word: Str) -> Text {
  pairs.first_where(pair => word.starts_with(pair)) else without_accents(word.first_chars(1))
}

pub fn without_accents(word: Str) -> Text {
  var plain = ""
  for c in unicode.nfd(word).chars {
    if not words.is_accent(c) { plain.push_char(c) }
  }

  plain
}

// Keeps ŵr beside wr in a sorted list, and not after z.
pub fn sort_key(word: Str) -> (Text, Text) { (without_accents(word), word) }

expect fuses("c", "hwaer") and fuses("ng", "hath") and not fuses("c", "ath") and not fuses("", "h")
expect [first("llaw"), first("law"), first("ŵr"), first("")] == ["ll", "l", "w", ""]
