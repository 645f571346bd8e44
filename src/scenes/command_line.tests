// Setting up a wordbook, and the options that commands take.
import server/scenarios { read_file, run_command, write_file }
import ../main {
  expect_lines, output_of, refusal_of, rulings_json, run_all, with_wordbook, write_sheet,
}

test "init leaves the volunteers' own tables alone" with scenarios {
  with_wordbook(() => {
    write_file("wordbook/endings.txt", "au\n")
    expect output_of("init") == "Both tables are there already.\n"
    expect read_file("wordbook/endings.txt") == "au\n"
  })
}

test "a book in another folder is checked, explained and withdrawn from" with scenarios {
  with_wordbook(() => {
    write_file("papur/endings.txt", "au\nod\n")
    write_file("papur/rulings.json", rulings_json([
      ("bodd", `"word"`),
      ("cath", `"word"`),
      ("modd", `"word"`),
      ("pentre", `"word"`),
      ("pentref", `"word"`),
      ("bangor", `{"name": "Bangor"}`),
      ("cathau", `{"slip": "cathod"}`),
      ("moyn", `{"dialect": {"name": "Dai", "key": "dai"}}`),
      ("moyn", `{"dialect": {"name": "Mair", "key": "mair"}}`),
    ]))

    record = """
      \{"writers": [
        \{"lower_case": \{"pentref": 2, "modd": 1}},
        \{"columnist": "mair", "lower_case": \{"moyn": 1}}
      ]}
      """
    write_file("papur/issues/1.json", record)
    article = """
      Awdur: Dai
      fodd, bangor, cathau, gathau
      post@papur.cymru 3ydd www.papur.cymru
      foyn, pentre, Fangor, Cathau
      """
    write_file("a.txt", article)

    expect_lines("init --book papur", ["Wrote changes.txt."])
    expect_lines("check 2 a.txt --book papur", [
      "Issue 2: 8 words.",
      "",
      "No new words.",
      "",
      "Slips to correct (3)",
      "  bangor     the name is written Bangor                                               a.txt:2",
      "  cathau ×2  a slip for cathod                                                        a.txt:2, a.txt:4",
      "  gathau     from cathau (soft c→g), a slip for cathod, or from cath (soft c→g, -au)  a.txt:2",
      "",
      "Spellings that depart from earlier issues (1)",
      "  pentre  earlier pentref ×2, last in issue 1  a.txt:4",
      "",
      "Forms with more than one base word (1)",
      `  fodd  bodd (soft b→f) or modd (soft m→f)  a.txt:2 "fodd" by Dai`,
    ])

    expect_lines("explain foyn --by dai --book papur", [
      "foyn is accepted.",
      "  moyn (a dialect spelling for Dai)  soft m→f",
    ])

    expect_lines("withdraw moyn --by Dai --book papur", [
      "moyn is no longer a dialect spelling for Dai.",
      "Its forms in the recorded issues:",
      "  foyn  will be asked about again",
    ])

    expect_lines("withdraw Bangor --name --book papur", [
      "Bangor is no longer a name.",
      "Its forms in the recorded issues:",
      "  bangor  will be asked about again",
      "  fangor  will be asked about again",
    ])

    expect_lines("withdraw bodd --book papur", [
      "bodd is no longer a word.",
      "Its forms in the recorded issues:",
      "  fodd  stays settled by modd (a word)",
      "  modd  stays settled by modd (a word)",
    ])

    expect refusal_of("accept ci cathau --book papur")
      == "cathau is already a slip for cathod. Withdraw that ruling first"
    expect_lines("list --book papur", [
      "cath     a word",
      "cathau   a slip for cathod",
      "modd     a word",
      "moyn     a dialect spelling for Mair",
      "pentre   a word",
      "pentref  a word",
    ])
  })
}

test "a second correction or columnist doesn't replace the first" with scenarios {
  (command, option) = each(
    ("reject tim --for tîm llythr --for llythyr", "--for"),
    ("dialect isio --by Mair moyn --by Dai", "--by"),
  )

  with_wordbook(() => {
    ran = run_command(command)
    expect (ran.exit_code, ran.stdout) == (2, "")
    expect ran.stderr.contains("{option} was given twice")
    expect read_file("wordbook/rulings.json") is none
  })
}

const every_command: List<Text> = [
  "init", "check 1 a", "sheet 1 a", "apply marked", "accept ci", "name Bangor", "dialect ci",
  "reject ci", "withdraw haf", "explain ci", "list",
]

// The options are taken from each command's help, so one that's added later is tried too.
test "no option takes two values, even the same one, but any flag may be repeated" with scenarios {
  command = each(every_command)
  with_wordbook(() => {
    write_file("a", "ci")
    write_sheet("marked", ["w|ci"])
    run_all(["name Haf"])
    saved = read_file("wordbook/rulings.json")
    help = output_of("{command} --help").lines().filter(line => line.starts_with("  --"))
    expect help.size > 0
    for line in help {
      (option, value) = line.trim().cut_text("  ").0.cut(' ')
      if value is none {
        expect run_command("{command} {option} {option}").exit_code == 0
        write_file("wordbook/rulings.json", saved else panic("Haf was saved"))
        continue
      }

      var lines = ["wordbook", "other"].flat_map(second => [
        "{command} {option} wordbook {option} {second}",
        "{command} {option}={second} {option}=wordbook",
      ])

      if option == "--book" { lines.push("--book other {command} --book wordbook") }
      for twice in lines {
        ran = run_command(twice)
        expect (ran.exit_code, ran.stdout) == (2, "")
        expect ran.stderr.contains("{option} was given twice")
      }
    }

    expect read_file("wordbook/rulings.json") == saved
    expect ["wordbook/issues/1.json", "other/changes.txt"].all(file => read_file(file) is none)
  })
}
