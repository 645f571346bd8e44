test "one huge word doesn't widen the other rows" {
  huge = "a".repeat(1000)
  expect indented_table([["ci", "1"], [huge, "2"], ["cath", "3"]])
    == "  ci    1\n  {huge}  2\n  cath  3\n"
}
