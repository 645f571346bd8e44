// Finds the spellings that look like another way to write a word.
import ./letters

// Among shorter words, too many different ones are a letter apart.
const min_chars_for_typos = 6

type Key = skeleton(Text) | start(Text, chars: Int) | end(Text, chars: Int)

pub type Index { by_key: Map<Key, List<Text>>, pub readonly spellings: ProofOnly<List<Text>> }
  claim every key: Key {
    every word: Text {
      is_filed(@by_key, key, word) == (@spellings.has(word) and keys_of(word).has(key))
    }
  }

spec fn is_filed(by_key: Map<Key, List<Text>>, key: Key, word: Text) -> Bool {
  by_key.get(key) is some(words) and words.has(word)
}

pub fn Index.of(spellings: [Text]) -> Index {
  claim result.spellings == spellings

  var by_key = Map<Key, List<Text>>()
  for spelling in spellings { file(edit by_key, spelling, keys_of(spelling)) }

  Index { by_key, spellings: proof_only(spellings) }
}

fn file(edit by_key: Map<Key, List<Text>>, spelling: Text, keys: [Key]) {
  claim every key: Key {
    every word: Text {
      is_filed(by_key, key, word)
        == (is_filed(old by_key, key, word) or (word == spelling and keys.has(key)))
    }
  }

  for at, next in keys {
    invariant every key: Key {
      every word: Text {
        is_filed(by_key, key, word)
          == (is_filed(old by_key, key, word) or (word == spelling and keys[..at].has(key)))
      }
    }

    by_key.get_or_insert(next, []).push(spelling)
  }
}

fn keys_of(spelling: Str) -> List<Key> {
  [Key.skeleton(skeleton(spelling))] + end_keys(spelling, spelling.char_count())
}

// These two say when the index finds `other` for `word`, which doesn't depend on what else it
// holds. That they're the likenesses of NOTES.md is only tested.
pub spec fn is_variant(word: Text, other: Text) -> Bool {
  opaque
  other != word and keys_of(other).has(:skeleton(skeleton(word)))
}

pub spec fn is_typo(word: Text, other: Text) -> Bool {
  opaque
  is_one_apart(word, other) and any key in typo_keys(word) { keys_of(other).has(key) }
}

// Returns the spellings that differ from `word` only in the ways that Welsh spelling often does.
pub fn Index.variants(self, word: Str) -> List<Text> {
  claim every other: Text {
    result.has(other) == (@spellings.has(other) and is_variant(word, other))
  }

  alike = @by_key.get(:skeleton(skeleton(word))) else return []
  alike.filter(other => other != word)
}

// Returns the spellings that have one character more, less or different. Some may come twice.
pub fn Index.one_apart(self, word: Str) -> List<Text> {
  claim every other: Text {
    result.has(other) == (@spellings.has(other) and is_typo(word, other))
  }

  var found = List<Text>()
  keys = typo_keys(word)
  for at, key in keys {
    invariant every other: Text {
      found.has(other)
        == (is_one_apart(word, other) and any done in keys[..at] { is_filed(@by_key, done, other) })
    }

    others = @by_key.get(key) else continue
    found.append(others.filter(other => is_one_apart(word, other)))
  }

  found
}

// Returns the keys under which a spelling that's one character away may be filed.
fn typo_keys(word: Str) -> List<Key> {
  chars = word.char_count()
  if chars < min_chars_for_typos { return [] }
  [chars - 1, chars, chars + 1].flat_map(other_chars => end_keys(word, other_chars))
}

// One change to a spelling of `chars` characters leaves its first or its last half intact.
fn end_keys(word: Str, chars: Int) -> List<Key> {
  if chars < min_chars_for_typos { return [] }
  end_chars = chars / 2
  end = word[word.first_chars(word.char_count() - end_chars).size..]
  [:start(word.first_chars(end_chars), chars), :end(end, chars)]
}

// Leaves out accents, hyphens, apostrophes, the doubling of n and r, and a last f (tref, tre).
fn skeleton(word: Str) -> Text {
  bare = letters.without_accents(word).replace("-", "").replace("'", "")
  single = bare.replace("nn", "n").replace("rr", "r")
  if single.ends_with("ff") { single } else { single.trim_suffix("f") }
}

fn is_one_apart(a: Str, b: Str) -> Bool {
  start = a.common_prefix(b).size
  end = a[start..].common_suffix(b[start..]).size
  a != b and a[start..a.size - end].char_count() <= 1 and b[start..b.size - end].char_count() <= 1
}
