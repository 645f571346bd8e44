import ./book { Kind }
import ./marks
import ./samples { book_of, dialect_of, starter_tables }

// Returns the sheet's faults, or else its marks and corrections. A bar stands for a tab.
fn tried(lines: [Text], saved: [(Str, Kind)] = []) -> List<Text> {
  rows = marks.rows(lines.join("\n").replace("|", "\t"))
  made = of_sheet(book_of(saved), starter_tables(), rows) catch FaultyRows(e) {
    return e.faults.map(fault => "{fault.line_number}: {fault.reason}")
  }

  made.grants.map(grant => "{grant.ruling.spelling()}, {grant.ruling.description()}")
}

test "each different ruling comes once, where it's first marked" {
  expect tried(["d|haf||Mair", "w|gath|cath", "n|Haf", "w|Cath", "d|haf||MAIR", "w|haf", "|ci"])
    == ["haf, a dialect spelling for Mair", "cath, a word", "Haf, a name", "haf, a word"]
}

test "a row can repeat a saved ruling, but not change it" {
  saved: List<(Str, Kind)> = [("tim", :slip("tîm")), ("mccoy", :name("McCoy"))]
  expect tried(["s|tim|||tîm", "n|McCoy"], saved) == ["tim, a slip for tîm", "McCoy, a name"]
  expect tried(["w|tim", "s|tim|||tîm", "s|tim", "n|Mccoy"], saved) == [
    "1: tim is already a slip for tîm. Withdraw that ruling first",
    "3: tim is already a slip for tîm. Withdraw that ruling first",
    "4: McCoy is already a name. Withdraw that ruling first",
  ]
}

test "of two rows that conflict, the lower is faulty" {
  expect tried(["w|gath|cath", "s|cath", "w|cath", "s|tim", "s|tim|||tîm"]) == [
    "2: cath is already marked as a word, on line 1",
    "5: tim is already marked as a slip, on line 4",
  ]
}

test "a form has to come from its own row's base, even if it's accepted from another" {
  expect tried(["w|ffyrdd", "w|ffyrdd|ffordd", "d|gath|ci|Dai"], [("cath", :word)])
    == ["2: the tables don't make ffyrdd from ffordd", "3: the tables don't make gath from ci"]
}

test "a name's form needs its capital and has no ending, even if it's also a word's" {
  expect tried(["w|bryn", "n|fryn|Bryn", "n|bryn|Bryn", "n|Bryniau|Bryn", "n|Fryn|Bryn"]) == [
    "2: fryn needs a capital letter to be a form of the name Bryn",
    "3: bryn needs a capital letter to be a form of the name Bryn",
    "4: the tables don't make bryniau from the name Bryn, which takes no endings",
  ]
}

test "a form can't be marked if the sheet leaves it a slip, wherever that's rejected" {
  slip = each("gathau", "cathau")
  reason = "gathau would be reported as a slip, since {slip} is rejected"
  expect tried(["w|gathau|cath", "s|{slip}"]) == ["1: {reason}"]
  expect tried(["s|{slip}", "w|gathau|cath"]) == ["2: {reason}"]
  expect tried(["w|gathau|cath"], [(slip, :slip(none))]) == ["1: {reason}"]
}

test "a later row can rescue a form from a slip" {
  expect tried(["w|gathau|cath", "s|cathau", "w|gathau"])
    == ["cath, a word", "cathau, a slip", "gathau, a word"]
}

test "a dialect spelling overrides a slip only in its own rows" {
  saved = [("cathau", Kind.slip(none)), ("cathau", dialect_of("Dai"))]
  expect tried(["d|gathau|cathau|dai", "d|gathau|cath|Mair", "w|gathau|cath|Dai"], saved) == [
    "2: gathau would be reported as a slip, since cathau is rejected",
    "3: gathau would be reported as a slip, since cathau is rejected",
  ]
}

test "a row that's refused counts for nothing, unless only its form is at fault" {
  expect tried(["w|ci|||cŵn", "s|ci", "w|ffyrdd|ffordd", "s|ffordd"]) == [
    "1: it has a correction, but isn't marked s",
    "3: the tables don't make ffyrdd from ffordd",
    "4: ffordd is already marked as a word, on line 3",
  ]
}

test "a correction comes after every mark, even one that's below it" {
  expect tried(["s|x|||gath", "s|y|||ci", "s|z|||isio", "w|cath", "d|isio||Mair"])[3..]
    == ["cath, a word", "isio, a dialect spelling for Mair", "ci, a word"]
}

test "a correction neither rescues a faulty row nor conflicts with a later one" {
  expect tried(["s|moddau", "s|x|||bodd", "w|foddau|modd"])
    == ["3: foddau would be reported as a slip, since moddau is rejected"]
  expect tried(["s|x|||ci", "s|ci"]) == ["x, a slip for ci", "ci, a slip"]
}
