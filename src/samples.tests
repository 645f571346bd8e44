// Values that several modules' tests share.
import ./book { Book, Columnist, Kind, Ruling }
import ./tables { Tables }

pub fn starter_tables() -> Tables {
  var starter = Tables {}
  starter.add_changes(tables.starter_changes)
  starter.add_endings(tables.starter_endings)
  starter
}

pub fn book_of(rulings: [(Str, Kind)]) -> Book {
  var made = Book.new()
  for (word, kind) in rulings { _ = made.add(Ruling { word, kind }) }
  made
}

pub fn dialect_of(name: Str) -> Kind { :dialect(Columnist.named(name) else panic("no name")) }
