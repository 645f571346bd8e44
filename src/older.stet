// All that's done to a saved book as it's read. An older version may have saved it, or someone may
// have edited it, so it's read as if it had been typed and checked today:
// - A ruling's text is tidied as a command's is, and rulings that become the same are one.
// - A name's lower-case word and a columnist's key are worked out again, since nobody types them.
// - A blank correction is no correction.
// - A columnist's name that's all control characters is still somebody's.
// - An issue's record loses the ligatures in its words, and its columnists' keys are tidied.
// Slips that `reject` would now refuse are kept.
import unicode
import ./book { Book, Columnist, Kind, Ruling }
import ./history { Count, Record }
import ./parse
import ./problem { Problem }
import ./verdicts { Usage }
import ./words { Form }

// Fails if a ruling couldn't have been typed, or if two conflict.
pub fn book_of(saved: [Ruling]) -> Book {
  var rulings = Book.new()
  for entry in saved {
    ruling = ruling_of(entry)
    _ = rulings.add(ruling) catch _ {
      fail Problem { message: "it has two rulings on {ruling.word}" }
    }
  }

  rulings
}

fn ruling_of(saved: Ruling) -> Ruling {
  kind: Kind = match saved.kind {
    :word => :word
    :name(written) => return parse.name_request(written).ruling
    :dialect(writer) => :dialect(columnist_of(writer.name) else fail parse.blank_name)
    :slip(some(correction)) => :slip(parse.unless_blank(correction))
    :slip(none) => :slip(none)
  }

  Ruling { word: parse.form(saved.word).word, kind }
}

// Returns how often each writer used each form. Two that were saved apart may now be the same, and
// then that usage comes twice.
pub fn counts_in(saved: Record) -> List<(Usage, Count)> {
  var counts = List<(Usage, Count)>()
  for writer in saved.writers {
    columnist = writer.columnist.map(key => key_of(key))
    for is_capitalized in [false, true] {
      for word, count in if is_capitalized { writer.capitalized } else { writer.lower_case } {
        form = Form { word: in_plain_letters(word), is_capitalized }
        counts.push((Usage { form, columnist }, count))
      }
    }
  }

  counts
}

// An accent after a ligature belongs to its last letter.
fn in_plain_letters(saved: Str) -> Text {
  if saved.is_ascii() { return saved }
  plain = words.without_ligatures(saved)
  if plain == saved { plain } else { unicode.nfc(plain) }
}

// A key is a name without its capitals, so tidying it as a name gives that name's key today.
fn key_of(saved: Text) -> Text { columnist_of(saved)?.key else saved }

// If a name has nothing but control characters, each is read as U+FFFD, as it's printed.
fn columnist_of(saved: Str) -> Columnist? {
  Columnist.named(saved) else Columnist.named(words.replace_controls(saved, "\u{fffd}"))
}
