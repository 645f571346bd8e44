test "variants differ in accents, hyphens, apostrophes, a doubled n or r, or a last f" {
  (one, other) = each(
    ("tîm", "tim"),
    ("e-bost", "ebost"),
    ("ca'l", "cal"),
    ("ysgrifennu", "ysgrifenu"),
    ("torri", "tori"),
    ("tref", "tre"),
  )

  index = Index.of([one, other, "cath"])
  expect index.variants(one) == [other] and index.variants(other) == [one]
}

test "ff, dd and ll are letters of their own, and not doublings" {
  expect Index.of(["rhaff", "bodd", "dall"]).variants(each("rhaf", "rha", "bod", "dal")) == []
}

table Letter | text: Str {
  a          | "a"
  w          | "ŵ"
  y          | "ŷ"
}

fn spelled(word: [Letter]) -> Text { word.map(letter => letter.text).join("") }

// Every word that's made by adding, dropping or changing one letter.
fn edits(word: [Letter]) -> List<List<Letter>> {
  var found = List<List<Letter>>()
  for at in 0..=word.size {
    after = word[min(at + 1, word.size)..]
    found.push(word[..at] + after)
    for letter in Letter.all {
      found.push(word[..at] + [letter] + word[at..])
      found.push(word[..at] + [letter] + after)
    }
  }

  found.filter(edited => edited != word)
}

test "the index finds just the long words that are one edit away" (
  start: [Letter; 5],
  more: [Letter; 7],
) {
  word = start[..] + more[..each(0..=7)]
  near = edits(word)
  index = Index.of(Set.of((near + edits(near[0]) + edits(near[near.size - 1])).map(spelled)).keys())
  expected = near.filter(other => word.size >= 6 and other.size >= 6).map(spelled)
  expect Set.of(index.one_apart(spelled(word))) == Set.of(expected)
}

test "words with a common start and ending aren't all compared with each other" {
  var spellings = List<Text>()
  for number in 0..10_000 {
    syllables = number.zero_pad(4).bytes.map(digit => "{"bcdglmnpst"[digit - '0'..][..1]}a")
    spellings.push("cyf{syllables.join("")}odd")
  }

  index = Index.of(spellings)
  compared = typo_keys(spellings[0]).filter_map(key => index.by_key.get(key)?.size).sum()
  expect compared <= 200
}
