// Values that several modules' tests share.
import ./tables { Tables }

pub fn starter_tables() -> Tables {
  var starter = Tables {}
  starter.add_changes(tables.starter_changes)
  starter.add_endings(tables.starter_endings)
  starter
}
