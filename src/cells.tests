import ./samples

test "only a cell with a double quote is quoted" {
  expect line_of(["", "a, b's", `Wil "Bach"`, `"`, ""]).split('\t').list()
    == ["", "a, b's", `"Wil ""Bach"""`, `""""`, "\n"]
}

test "nothing in a cell can end it, or control the terminal" {
  mark = each(samples.line_ends + ["\t", "\u{1b}"])
  expect line_of(["a{mark}b", "c"]) == "a{"\u{fffd}".repeat(mark.char_count())}b\tc\n"
}
