// Finds the words in a line of Welsh.
import unicode

// A word as someone wrote it.
pub data Form {
  word: Text,  // in lower case
  is_capitalized: Bool,
}

// A word where it stands in a line.
pub data Token {
  written: Text,
  // the word just before it with any contraction, or else just those, unless there's punctuation
  previous: Text?,
}

// These are words of their own that lean on the one before, as in "i'r" and "mae'n".
const contractions: List<Text> = ["r", "n", "i", "u", "w", "m", "th", "ch"]

const word_joiners = ascii_set("-'")
const address_joiners = ascii_set("-'._+@")

pub fn Form.of(written: Str) -> Form {
  word = unicode.nfc(unicode.lower(written))
  Form { is_capitalized: word != written, word }
}

// Returns `typed` as it would be read in an article, or none if that isn't as one whole word.
pub fn single_word(typed: Str) -> Text? {
  [token] = tokens(typed) else return none
  if token.written == normalize(typed) { token.written } else { none }
}

pub fn tokens(line: Str) -> List<Token> {
  var found = List<Token>(), previous: Text? = none
  text = normalize(line)
  for chunk in unicode.words(text) {
    prose = without_addresses(chunk)
    for (gap, run) in runs(prose) {
      if not gap.trim_chars("'").is_empty() { previous = none }
      if run.is_empty() { continue }
      written = without_contractions(run)
      if gap.ends_with("'") and is_contraction(written) {
        previous = "'{run}"
      } else if run.char_list().any(c => unicode.is_digit(c)) {
        previous = if written == run { none } else { Text(contractions_of(run)) }
      } else {
        found.push(Token { written, previous })
        previous = Text(run)
      }
    }
  }

  found
}

// Word processors curl apostrophes, hide hyphens in words and have two ways to write an accent.
pub fn normalize(text: Str) -> Text {
  var plain = ""
  for c in without_ligatures(text).chars {
    match c {
      '’' | '‘' | 'ʼ' => plain.push('\'')
      '\u{2010}' | '\u{2011}' => plain.push('-')
      else => if not unicode.is_default_ignorable(c) { plain.push_char(c) }
    }
  }

  unicode.nfc(plain)
}

// Text from a PDF may have one character for ff, fi, fl, ffi, ffl or st.
pub fn without_ligatures(text: Str) -> Text {
  if text.is_ascii() { return text }
  var plain = ""
  for c in text.chars {
    if c is '\u{fb00}'..='\u{fb06}' { plain.add(unicode.nfkc("{c}")) } else { plain.push_char(c) }
  }

  plain
}

pub fn without_controls(text: Str) -> Text { replace_controls(text, "") }

// Keeps those that are read as spaces or line ends.
pub fn replace_controls(text: Str, replacement: Str) -> Text {
  unicode
    .split_where(text, c => unicode.category(c) == :control and not c.is_space())
    .join(replacement)
}

// Editors also have many ways to end a line. A page break that starts a line doesn't end another.
pub fn normalize_file(text: Str) -> Text {
  plain = normalize(text).replace("\r\n", "\n").replace("\r", "\n").replace("\n\u{c}", "\n")
  unicode
    .split_where(plain, c => c is '\u{b}' | '\u{c}' | '\u{85}' | '\u{2028}' | '\u{2029}')
    .join("\n")
}

// Puts a full stop in place of each web or mail address, in text that has no spaces. Any
// contractions at its end are kept.
fn without_addresses(chunk: Str) -> Text {
  var prose = "", rest = chunk
  while not rest.is_empty() {
    from = chunk.size - rest.size
    (gap, start) = unicode.split_prefix_where(rest, c => not starts_run(c))
    rest = skip_run(start, address_joiners)
    name = start[..start.size - rest.size]
    prose.add(gap)
    if rest.strip_prefix("://") is some(host) {
      rest = skip_path(skip_run(host, address_joiners))
    } else if ".{name.lower_ascii()}".contains(".www.") {
      rest = skip_path(rest)
    } else if not gap.has('@') and not name.has('@') {
      prose.add(name)
      continue
    }

    prose.add(".{contractions_of(chunk[from..chunk.size - rest.size])}")
  }

  prose
}

// Skips what follows a web address's host, which may have any of ASCII's punctuation in it.
fn skip_path(text: Str) -> Str {
  if text.get(0) is not some('/' | ':' | '?' | '#') { return text }
  unicode.split_prefix_where(text, c => c.utf8_size() == 1 or starts_run(c)).1
}

// Splits text that has no spaces into runs of letters and digits, each with the punctuation that
// comes before it. One hyphen or apostrophe inside a run is part of it. The last run may be empty.
fn runs(chunk: Str) -> List<(Str, Str)> {
  var found = List<(Str, Str)>(), rest = chunk
  while not rest.is_empty() {
    (gap, start) = unicode.split_prefix_where(rest, c => not starts_run(c))
    rest = skip_run(start, word_joiners)
    found.push((gap, start[..start.size - rest.size]))
  }

  found
}

// Skips letters and digits, and any single joiner that has more of them after it.
fn skip_run(text: Str, joiners: AsciiSet) -> Str {
  var rest = skip_letters(text)
  while rest.get(0) is some(mark)
      and joiners.has(mark)
      and rest[1..].first_chars(1).char_list().any(starts_run) {
    rest = skip_letters(rest[1..])
  }

  rest
}

fn starts_run(c: Char) -> Bool { unicode.is_letter(c) or unicode.is_digit(c) }

fn skip_letters(text: Str) -> Str {
  unicode.split_prefix_where(text, c => starts_run(c) or is_accent(c)).1
}

pub fn is_accent(c: Char) -> Bool { unicode.category(c) == :nonspacing_mark }

fn without_contractions(run: Str) -> Str {
  var rest = run
  while rest.cut_last('\'') is (before, some(after)) and is_contraction(after) { rest = before }
  rest
}

// Returns the contractions that the text ends with.
fn contractions_of(text: Str) -> Str { text[without_contractions(text).size..] }

// Returns the word that could have changed this one's first letters. After "a'i", that's "'i".
pub fn Token.governing_word(self) -> Text? {
  word = Form.of(try @previous).word
  if word.cut_last('\'') is (_, some(after)) and is_contraction(after) { "'{after}" } else { word }
}

fn is_contraction(letters: Str) -> Bool { contractions.has(letters.lower_ascii()) }
