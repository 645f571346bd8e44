// The proof about base words takes `first` as it is, so it's tried here on the whole alphabet.
test "each letter is found at the start of a word" {
  alphabet = "a b c ch d dd e f ff g ng h i j l ll m mh n nh o p ph r rh s t th u w y"
  rest = each("", "a", "ŵr")
  for letter in alphabet.words() { expect first("{letter}{rest}") == letter }
}

test "a vowel is the same letter under any accent" {
  (vowel, accented) = each(
    ("a", "âáàä"),
    ("e", "êéèë"),
    ("i", "îíìï"),
    ("o", "ôóòö"),
    ("u", "ûúùü"),
    ("w", "ŵẃẁẅ"),
    ("y", "ŷýỳÿ"),
  )

  for c in accented.chars { expect first("{c}r") == vowel }
}
