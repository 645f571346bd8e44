import ./samples

fn of(line: Str) -> List<Text> { split(line).map(content) }

test "only a cell with a double quote is quoted" {
  expect line_of(["", "a, b's", `Wil "Bach"`, `"`, ""]).split('\t').list()
    == ["", "a, b's", `"Wil ""Bach"""`, `""""`, "\n"]
}

test "nothing in a cell can end it, or control the terminal" {
  mark = each(samples.line_ends + ["\t", "\u{1b}"])
  expect line_of(["a{mark}b", "c"]) == "a{"\u{fffd}".repeat(mark.char_count())}b\tc\n"
}

test "a cell is read without its quotes, and any kind of space around it" {
  space = "{each(samples.spaces.replace("\t", "").char_list())}"
  expect of(`_a_b_|_"_a_"_|""|_|"Wil ""Bach"""`.replace("_", space).replace("|", "\t"))
    == ["a{space}b", "a", "", "", `Wil "Bach"`]
}

test "a cell that isn't properly quoted is read as it stands, and takes in no other" {
  cell = each(`"`, `"""`, `"Bach`, `Wil "Bach"`, `"Bach" Wil`, `"Wil" "Bach"`, `a""b`)
  expect of("{cell}\t{cell}") == [cell, cell]
}

table Piece | text: Str {
  letter    | "ŵ"
  quote     | `"`
  spaced    | `" "`
  comma     | ","
}

test "any cells are read back as they were written" (first: List<Piece>, rest: List<List<Piece>>) {
  written = ([first] + rest).map(pieces => pieces.map(piece => piece.text).join(""))
  expect of(line_of(written).trim_suffix("\n")) == written
}
