import ./samples { line_ends, spaces }

fn summary(text: Str) -> List<Text> {
  var issue = Issue.new()
  issue.add_article("a", text)
  issue.sightings.map((usage, sightings) => {
    places = sightings.map(sighting => "{sighting.place()} {sighting.phrase()}").join(", ")
    "{usage.form.word} by {usage.columnist else "nobody"}: {places}"
  })
}

test "each form is noted where it stands, whatever ends the lines" {
  expect summary(["dy gath", "", "gath"].join(each("\n", "\r\n", "\r")))
    == ["dy by nobody: a:1 dy", "gath by nobody: a:1 dy gath, a:3 gath"]
}

test "an article reads the same with any mix of line ends" {
  expect summary("Pennawd{each(line_ends)}Gan: Dai{each(line_ends)}dy{each(line_ends)}gath")
    == ["pennawd by dai: a:1 Pennawd", "dy by dai: a:3 dy", "gath by dai: a:4 gath"]
}

test "a page break at the start of a line isn't counted as another line" {
  expect summary("dy{each("\n", "\r\n", "\r")}\u{c}gath")[1] == "gath by nobody: a:2 gath"
}

test "a byline covers the whole article, and isn't itself checked" {
  expect summary("Pennawd\n{each("Gan", "AWDUR ", "by")}: Siân  Huws\nmoyn")
    == ["pennawd by siân huws: a:1 Pennawd", "moyn by siân huws: a:3 moyn"]
  expect summary("\u{feff}Gan: Dai\nmoyn") == ["moyn by dai: a:2 moyn"]
}

test "a byline may have any kind of space in it" {
  space = each(spaces.char_list())
  byline = " Gan : Mair Huws ".replace(" ", "{space}")
  expect summary("{byline}\nisio") == ["isio by mair huws: a:2 isio"]
  expect summary("Gan: Dai\n{byline}\nisio") fails Problem { .. }
}

test "a line with no colon or no name isn't a byline" {
  expect summary("Gan\nGan:") == ["gan by nobody: a:1 Gan, a:2 Gan"]
}

test "an article has one columnist" {
  expect summary("Gan: Dai\nGan: DAI") == []
  expect summary("Gan: Dai\nmoyn\nGan: Mair") fails Problem {
    message: "a:3: a second byline. Put each article in its own file",
  }
}

expect summary("i’r ardd")[1] == "ardd by nobody: a:1 i'r ardd"

test "any byline is read if its tidied name has 80 characters, and refused if it has more" {
  letter = each("a", "ŵ", "w\u{302}", "a\u{ad}", "’")
  space = each(" ", " \t\u{a0}")
  earlier = each("cath", "Gan: Dai")
  label = each("Gan", " AWDUR ", "by")
  line = "{label}:{space}{letter.repeat(40)}{space}{letter.repeat(39)}"
  expect summary("{line}{space}\nci").size == 1
  expect summary("{earlier}\n{line}{letter}\nci") fails Problem {
    message: "a:2: the byline's name has more than 80 characters. Put the byline on its own line",
  }
}
