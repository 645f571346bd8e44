// The volunteers' tables of first-letter changes and endings, and how their files are read.
import unicode
import ./letters
import ./words

pub const starter_changes: Str = embed "../starter/changes.txt"
pub const starter_endings: Str = embed "../starter/endings.txt"

// A word that starts with `from` may start with `to` instead. Either can be empty.
pub data Change {
  kind: Text,
  from: Text,
  to: Text,
  next_letters: List<Text> = [],  // if there are any, one of them has to follow
}

// A word that ends with `replaced`, which may be empty, may end with `added` instead.
pub data Ending { added: Text, replaced: Text }

// A word that causes a kind of change in the word after it.
pub data Trigger { word: Text, kind: Text }

pub data Tables {
  changes: List<Change> = [],
  endings: List<Ending> = [],
  triggers: List<Trigger> = [],
}

pub data BadRow { line_number: Int, problem: Text }

pub fn Tables.add_changes(edit self, text: Str) {
  for line_number, cells in rows(text) {
    match cells {
      [kind, "after", _, ..] => {
        listed = cells[2..].join(" ").replace(",", " ")
        for word in listed.words() { @triggers.push(Trigger { word, kind }) }
      }
      [_, _, _] | [_, _, _, "before", _, ..] =>
        @changes.push_unique(parse_change(line_number, cells))
      else => fail BadRow {
        line_number,
        problem: "expected KIND FROM TO, KIND FROM TO before LETTER..., or KIND after WORD...",
      }
    }
  }
}

fn parse_change(line_number: Int, cells: [Text]) -> Change {
  require cells.size >= 3

  from = parse_letters(line_number, cells[1])
  to = parse_letters(line_number, cells[2])
  if from == to {
    fail BadRow { line_number, problem: "the row changes nothing" }
  }

  next_letters = cells[min(4, cells.size)..]
  if next_letters.first_where(letter => letters.first(letter) != letter) is some(letter) {
    fail BadRow { line_number, problem: "\"{letter}\" isn't one letter with no accent" }
  }

  Change { kind: cells[0], from, to, next_letters }
}

pub fn Tables.add_endings(edit self, text: Str) {
  for line_number, cells in rows(text) {
    added = parse_letters(line_number, cells[0])
    choices: List<Text> = if cells.size == 1 { ["-"] } else { cells[1..] }
    for cell in choices {
      replaced = parse_letters(line_number, cell)
      if added == replaced {
        fail BadRow { line_number, problem: "the row changes nothing" }
      }

      @endings.push_unique(Ending { added, replaced })
    }
  }
}

// People write endings as -au and beginnings as ngh-, so a dash at either end is dropped.
fn parse_letters(line_number: Int, cell: Str) -> Text {
  bare = cell.trim_chars("-")
  if bare.is_empty() { return "" }
  words.single_word(bare) else fail BadRow { line_number, problem: "\"{cell}\" isn't letters" }
}

// Returns the lower-case cells of each line that has any, by its line number.
fn rows(text: Str) -> Map<Int, List<Text>> {
  var found = Map<Int, List<Text>>()
  plain = words.Form.of(words.normalize_file(text)).word
  for index, line in plain.lines() {
    cells = unicode.words(line.cut('#').0).map(cell => Text(cell))
    if not cells.is_empty() { found[index + 1] = cells }
  }

  found
}
