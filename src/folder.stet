// The wordbook's folder. Each command holds its lock, so commands take turns.
import io
import ./tables { Tables }

// A reason to stop, in words for the user.
pub data Problem { message: Text }

// Makes the folder and any table that's missing. Returns the names of the tables that it made.
pub fn create(path: Path) -> List<Text> {
  io.make_folders(path)
  _lock = io.lock("{path}/")
  var made = List<Text>()
  for (name, text) in [
    ("changes.txt", tables.starter_changes),
    ("endings.txt", tables.starter_endings),
  ] {
    io.save_new("{path}/{name}", text) catch io.Error { reason: :exists, .. } { continue }
    made.push(name)
  }

  made
}
