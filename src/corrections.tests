import ./book { Kind }
import ./samples { book_of, dialect_of, starter_tables }

// Rejects each word for its correction, and returns the corrections that are accepted.
fn accepted_for(slips: [(Str, Str)], earlier: [(Str, Kind)] = []) -> List<Text> {
  was = book_of(earlier)
  asked = slips.map(((word, correction)) => Ruling { word, kind: :slip(correction) })
  var now = copy was
  for slip in asked { _ = now.add(slip) }
  accept(was, edit now, starter_tables(), asked).map(ruling => ruling.word)
}

test "a correction is accepted if it's one word with no capital" {
  word = each("tîm", "ŵy", "a", "ca'l", "cyd-fynd")
  expect accepted_for([("x", word)]) == [word]
}

test "any other correction is only remembered" {
  text = each("yn ôl", "mae'r", "tîm.", " tîm", "tîm2", "?", "a@b.cymru", "Bangor", "Ŵy", "eBost")
  expect accepted_for([("x", text)]) == []
}

test "a correction that's settled already adds nothing" {
  earlier: List<(Str, Kind)> = [("cath", :word), ("tim", :slip(none)), ("haf", :name("Haf"))]
  expect accepted_for([("x", each("cath", "gath", "cathod", "tim", "dim", "haf"))], earlier) == []
}

test "a correction adds nothing if the new slips make a slip of it" {
  expect accepted_for([("cath", "cath")]) == []
  expect accepted_for([("x", "gath"), ("cath", "ci")]) == ["ci"]
}

test "a correction is accepted if only its own slip would have given it" {
  expect accepted_for([("cath", "gath")]) == ["gath"]
  expect accepted_for([("bodd", "fodd"), ("modd", "fodd")]) == ["fodd"]
}

test "each correction counts those before it, and not those after it" {
  expect accepted_for([("x", "capel"), ("y", "gapel"), ("z", "capel")]) == ["capel"]
  expect accepted_for([("y", "gapel"), ("x", "capel")]) == ["gapel", "capel"]
}

test "only a new slip's correction is accepted" {
  earlier = [("tim", Kind.slip("tîm"))]
  expect accepted_for([("tim", "tîm"), ("x", "ci")], earlier) == ["ci"]
  expect accepted_for([("tim", "tîm"), ("timm", "tîm")], earlier) == ["tîm"]
}

test "a dialect spelling and its forms aren't accepted for everyone, but another word is" {
  earlier = [("pentra", dialect_of("Wil")), ("fo", dialect_of("Mair"))]
  expect accepted_for([("x", each("pentra", "bentra", "pentraoedd", "fo"))], earlier) == []
  expect accepted_for([("x", "pentref"), ("y", "bo")], earlier) == ["pentref", "bo"]
}
