// The wordbook's folder. Each command holds its lock, so commands take turns.
import io
import json { Json }
import ./book { Book, Ruling }
import ./history { History, IssueNumber, Record }
import ./older
import ./problem { Problem }
import ./tables { Tables }

// An open folder, which is locked until this is dropped.
pub type Folder {
  path: Path,
  lock: io.Lock,
  pub readonly grammar: Tables,
  pub readonly rulings: Book,
}

data SavedRulings { rulings: List<Ruling> }

SavedRulings is Json { is_saved = true }

// Makes the folder and any table that's missing. Returns the names of the tables that it made.
pub fn create(path: Path) -> List<Text> {
  io.make_folders(path)
  _lock = io.lock("{path}/")
  var made = List<Text>()
  for (name, text) in [
    ("changes.txt", tables.starter_changes),
    ("endings.txt", tables.starter_endings),
  ] {
    io.save_new("{path}/{name}", text) catch io.Error { reason: :exists, .. } { continue }
    made.push(name)
  }

  made
}

pub fn open(path: Path) -> Folder {
  lock = io.lock("{path}/") catch io.Error { reason: :missing, .. } {
    fail Problem { message: "there's no wordbook at {path}. Make one with `wordbook init`" }
  }

  Folder { grammar: read_tables(path), rulings: read_rulings(path), path, lock }
}

pub fn Folder.save_rulings(self, rulings: Book) {
  saved = SavedRulings { rulings: rulings.sorted_rulings() }
  io.save("{@path}/rulings.json", json.pretty(json.encode(saved)) + "\n")
}

// Replaces any earlier record of that issue.
pub fn Folder.save_issue(self, number: IssueNumber, record: Record) {
  io.make_folders("{@path}/issues")
  io.save("{@path}/issues/{number}.json", json.pretty(json.encode(record)) + "\n")
}

pub fn Folder.read_history(self, is_wanted: fn(IssueNumber) -> Bool) -> History {
  var past = History.new()
  names = io.list_names("{@path}/issues") catch io.Error { reason: :missing, .. } { return past }
  for number in names.filter_map(name => issue_number(name)).filter(is_wanted) {
    file: Path = "{@path}/issues/{number}.json"
    past.add(number, older.counts_in(decode<Record>(file, io.read(file))))
  }

  past
}

// Returns none for a file that we didn't name, such as an editor's backup.
fn issue_number(file_name: Str) -> IssueNumber? {
  number = try IssueNumber.of(try file_name.trim_suffix(".json").to_int())
  if file_name == "{number}.json" { number } else { none }
}

fn decode<T: Json + Owned>(file: Path, contents: [u8]) -> T {
  json.decode_saved<T>(contents) catch e { fail Problem { message: "{file} is damaged: {e}" } }
}

fn read_tables(path: Path) -> Tables {
  var grammar = Tables {}
  grammar.add_changes(io.read_text("{path}/changes.txt")) catch tables.BadRow(row) {
    fail Problem { message: "{path}/changes.txt:{row.line_number}: {row.problem}" }
  }

  grammar.add_endings(io.read_text("{path}/endings.txt")) catch tables.BadRow(row) {
    fail Problem { message: "{path}/endings.txt:{row.line_number}: {row.problem}" }
  }

  grammar
}

fn read_rulings(path: Path) -> Book {
  file: Path = "{path}/rulings.json"
  contents = io.read(file) catch io.Error { reason: :missing, .. } { return Book.new() }
  saved = decode<SavedRulings>(file, contents)
  older.book_of(saved.rulings) catch e {
    fail Problem { message: "{file} is damaged: {e.message}" }
  }
}
