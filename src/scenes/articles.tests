// Reading an issue's files, and the words in them.
import server/scenarios { read_file, write_file }
import ../main {
  expect_lines, output_of, refusal_of, rows_in, run_all, with_wordbook, write_rulings,
}

test "an article that can't be read stops the check" with scenarios {
  with_wordbook(() => {
    write_file("latin1", [0x74, 0xe2, 0x6e])
    expect refusal_of("check 1 missing") == "missing: no such file or folder"
    expect refusal_of("check 1 latin1").contains("UTF-8")
  })
}

test "an article that's named twice is counted once" with scenarios {
  with_wordbook(() => {
    write_file("a", "ci")
    expect output_of("check 1 a a").lines()[0] == "Issue 1: 1 word."
    expect (read_file("wordbook/issues/1.json") else "").contains(`"ci": 1`)
  })
}

type FileIndex = Int where 0 <= it < 4

test "any articles are each read once, where they're first named as typed" (
  first: FileIndex,
  rest: List<FileIndex>,
) with scenarios {
  files = ([first] + rest).map(index => ["a", "b", "./a", "A"][index])
  once = Set.of(files).keys()
  with_wordbook(() => {
    for file in ["a", "b", "A"] { write_file(file, "ci") }
    report = output_of("check 1 {files.join(" ")}")
    expect report.starts_with("Issue 1: {once.size} word")
    expect report.contains(" {files[0]}:1 ")
    expect report == output_of("check 2 {once.join(" ")}").replace("Issue 2", "Issue 1")
    expect read_file("wordbook/issues/1.json") == read_file("wordbook/issues/2.json")
  })
}

test "a repeated file, a comma and a byline of just 80 characters are read together"
    with scenarios {
  with_wordbook(() => {
    write_file("wordbook/changes.txt", "soft b f\nsoft m f\nsoft after o, dy\n")
    write_rulings([("o", `"word"`)])
    write_file("a.txt", "o flas\n")
    write_file("b.txt", "Gan:   {"Siân ".repeat(15)}Lewis  \no\n")
    expect_lines("check 1 a.txt b.txt a.txt", [
      "Issue 1: 3 words.",
      "",
      "New words (1)",
      `  blas  flas  a.txt:1 "o flas"  or from mlas`,
    ])
  })
}

test "a contraction after a quote, a bracket, a full stop or a space isn't a word" with scenarios {
  line =
    each("Mae “Y Cymro”’n dda.", "Mae (Y Cymro)'n dda", "Mae y Cyf.'n dda", "Mae 'r Cymro y dda")
  with_wordbook(() => {
    write_file("a", line)
    run_all(["accept mae y cymro dda cyf"])
    expect_lines("check 1 a", ["Issue 1: 4 words.", "", "No new words."])
  })
}

test "a contraction that stands alone helps to guess the next word's base" with scenarios {
  with_wordbook(() => {
    write_file("a", "“a”’i chath")
    run_all(["accept a"])
    expect rows_in(output_of("check 1 a"), "New words") == [`  cath  chath  a:1 "'i chath"`]
  })
}
