// What is saved, whatever fails and whoever else is at work.
import server/scenarios { check_all_or_nothing, check_concurrent, read_file, write_file }
import ../main { refusal_of, run_all, with_wordbook, write_sheet }

test "a missing or damaged wordbook is reported and left alone" with scenarios {
  with_wordbook(() => {
    expect refusal_of("accept ci --book x")
      == "there's no wordbook at x. Make one with `wordbook init`"

    write_file("wordbook/rulings.json", `{"rulings": [`)
    expect refusal_of("accept ci").starts_with("wordbook/rulings.json is damaged: ")
    expect read_file("wordbook/rulings.json") == `{"rulings": [`

    write_file("wordbook/endings.txt", "au\n1\n")
    expect refusal_of("list") == `wordbook/endings.txt:2: "1" isn't letters`
  })
}

test "an issue's record is replaced when it's checked again, but not by a dry run" with scenarios {
  with_wordbook(() => {
    write_file("a", "cath")
    write_file("b", "ci")
    run_all(["check 7 a", "check 7 b", "check 7 a --dry-run"])
    record = read_file("wordbook/issues/7.json") else ""
    expect record.contains(`"ci": 1`) and not record.contains("cath")
  })
}

table Concurrent | arguments: Str {
  accept         | "accept ci mam"
  name           | "name Bangor"
  reject         | "reject ci"
  correct        | "reject cii --for ci"
  check          | "check 1 a"
  check_next     | "check 2 b"
  apply          | "apply marked"
  apply_other    | "apply other"
  sheet          | "sheet 2 b"
  withdraw       | "withdraw cath"
  list           | "list"
}

test "two commands at once act as if one ran after the other" (
  first: Concurrent,
  second: Concurrent,
) with scenarios {
  with_wordbook(() => {
    write_file("a", "ci tîm")
    write_file("b", "ci tim")
    write_sheet("marked", ["w|gi|ci", "w|gathau|cath"])
    write_sheet("other", ["n|Bangor", "s|cathau", "s|gii|||gi"])
    run_all(["accept cath"])
    check_concurrent(first.arguments, second.arguments)
  })
}

test "whatever fails, rulings are saved whole or not at all" with scenarios {
  with_wordbook(() => {
    run_all(["accept cath"])
    write_sheet("marked", ["w|gi|ci", "n|Bangor", "d|isio||Mair", "s|cathau", "s|tim|||tîm"])
    command = each("accept ci mam", "reject tim --for tîm", "withdraw cath", "apply marked")
    check_all_or_nothing(command, reads: ["list"])
  })
}

test "whatever fails, an issue is recorded whole or not at all" with scenarios {
  with_wordbook(() => {
    write_file("a", "tîm")
    write_file("b", "tim")
    check_all_or_nothing("check 1 a", reads: ["check 2 b --dry-run"])
  })
}
