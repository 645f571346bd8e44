// Values that several modules' tests share.
import ./book { Book, Kind, Ruling }
import ./tables { Tables }

pub fn starter_tables() -> Tables {
  var starter = Tables {}
  starter.add_changes(tables.starter_changes)
  starter.add_endings(tables.starter_endings)
  starter
}

pub fn book_of(rulings: [(Str, Kind)]) -> Book {
  var made = Book.new()
  for (word, kind) in rulings { _ = made.add(Ruling { word, kind }) }
  made
}
