test "one huge word doesn't widen the other rows" {
  huge = "a".repeat(1000)
  expect indented_table([["ci", "1"], [huge, "2"], ["cath", "3"]])
    == "  ci    1\n  {huge}  2\n  cath  3\n"
}

type Sizes = List<Bool> where 1 <= it.size <= 4

test "no row is padded to match a huge cell, wherever that is" (drawn: List<Sizes>) {
  huge = "a".repeat(5000)
  rows: List<Cells> = drawn.map(cells => cells.map(is_huge => if is_huge { huge } else { "ci" }))
  expect indented_table(rows) == rows.map(row => "  {row.join("  ")}\n").join("")
}
