// Reads an issue's articles, and notes who used each form and where.
import unicode
import ./book { Columnist }
import ./problem { Problem }
import ./verdicts { Usage }
import ./words { Form, Token }

const byline_labels: List<Text> = ["gan", "awdur", "by"]
const max_name_chars = 80

pub data Sighting { file: Text, line_number: Int, columnist: Columnist?, token: Token }

// Each list has at least one sighting, and they're in the order that they were read.
pub type Issue { pub readonly sightings: Map<Usage, List<Sighting>> }

pub fn Issue.new() -> Issue { Issue { sightings: Map() } }

pub fn Issue.add_article(edit self, file: Str, text: Str) {
  plain = words.normalize_file(text)
  lines = plain.lines()
  columnist = columnist_of(file, lines)
  for index, line in lines {
    if byline(line) is not none { continue }
    for token in words.tokens(line) {
      usage = Usage { form: Form.of(token.written), columnist: columnist?.key }
      @sightings.get_or_insert(usage, [])
        .push(Sighting { file, line_number: index + 1, columnist, token })
    }
  }
}

// Two bylines are refused, since a guess could give one columnist the other's dialect. So is a long
// one, which may have a paragraph run on after it.
fn columnist_of(file: Str, lines: [Str]) -> Columnist? {
  // In an article that's read, no line has more than 80 characters that are taken for a name.
  claim if succeeds {
    every line in lines {
      if byline(line) is some(columnist) { columnist.name.char_count() <= 80 }
    }
  }

  var found: Columnist? = none
  for index, line in lines {
    columnist = byline(line) else continue
    if columnist.name.char_count() > max_name_chars {
      fail Problem {
        message: "{file}:{index + 1}: the byline's name has more than {max_name_chars} characters. Put the byline on its own line",
      }
    }

    if found is some(first) and first.key != columnist.key {
      fail Problem {
        message: "{file}:{index + 1}: a second byline. Put each article in its own file",
      }
    }

    found = columnist
  }

  found
}

fn byline(line: Str) -> Columnist? {
  (label, name) = line.cut(':')
  if byline_labels.has(unicode.trim(label).lower_ascii()) {
    Columnist.named(try name)
  } else {
    none
  }
}

// Returns the form with the word before it, which is often what changed it.
pub fn Sighting.phrase(self) -> Text {
  if @token.previous is some(previous) { "{previous} {@token.written}" } else { @token.written }
}

pub fn Sighting.place(self) -> Text { "{@file}:{@line_number}" }

// A form that only one columnist uses may be dialect, so that columnist is named.
pub fn only_columnist(sightings: [Sighting]) -> Columnist? {
  columnist = try sightings[0].columnist
  if sightings.all(other => other.columnist?.key == columnist.key) { columnist } else { none }
}
