// Values that several modules' tests share.
import ./articles { Issue }
import ./history { History, Record }
import ./book { Book, Columnist, Kind, Ruling }
import ./older
import ./tables { Tables }

// Everything that Unicode says must end a line.
pub const line_ends: List<Text> = [
  "\n",
  "\r\n",
  "\r",
  "\u{b}",
  "\u{c}",
  "\u{85}",
  "\u{2028}",
  "\u{2029}",
]

// The rest of Unicode's white space.
pub const spaces: Str = " \t\u{a0}\u{1680}\u{2000}\u{2001}\u{2002}\u{2003}\u{2004}\u{2005}\u{2006}\u{2007}\u{2008}\u{2009}\u{200a}\u{202f}\u{205f}\u{3000}"

pub fn starter_tables() -> Tables {
  var starter = Tables {}
  starter.add_changes(tables.starter_changes)
  starter.add_endings(tables.starter_endings)
  starter
}

pub fn book_of(rulings: [(Str, Kind)]) -> Book {
  var made = Book.new()
  for (word, kind) in rulings { _ = made.add(Ruling { word, kind }) }
  made
}

pub fn dialect_of(name: Str) -> Kind { :dialect(Columnist.named(name) else panic("no name")) }

// Each issue is one article, and they're numbered from 1.
pub fn history_of(issues: [Str]) -> History {
  var past = History.new()
  for index, text in issues {
    past.add(index + 1, older.counts_in(Record.of(issue_of(text))))
  }

  past
}

pub fn issue_of(text: Str) -> Issue {
  var issue = Issue.new()
  issue.add_article("a", text)
  issue
}
