// Reads what volunteers type, whether in a command or by hand in rulings.json.
import unicode
import ./book { Columnist, Kind, Ruling }
import ./problem { Problem }
import ./requests { Request }
import ./words { Form }

pub fn form(typed: Str) -> Form { Form.of(word(typed)) }

fn word(typed: Str) -> Text {
  words.single_word(typed) else fail Problem {
    message: "\"{words.without_ligatures(typed)}\" isn't one word. Give each word by itself, with no digits or contractions",
  }
}

const blank_name = Problem { message: "the columnist's name is blank" }

pub fn columnist(typed: Str) -> Columnist { Columnist.named(typed) else fail blank_name }

pub fn correction(typed: Str) -> Text {
  unless_blank(typed) else fail Problem { message: "the correction is blank" }
}

fn unless_blank(typed: Str) -> Text? {
  plain = words.normalize(typed)
  if unicode.trim(plain).is_empty() { none } else { plain }
}

pub fn request(typed: Str, take kind: Kind) -> Request { Request.of(form(typed), kind) }

pub fn name_request(typed: Str) -> Request {
  written = word(typed)
  name = Form.of(written)
  if not name.is_capitalized {
    fail Problem { message: "the name {written} needs a capital letter" }
  }

  Request.of(name, :name(written))
}

// Reads a saved ruling as if it had just been typed. Nobody types a name's lower-case word or a
// columnist's key, so those are worked out again. A blank correction is read as none.
pub fn saved_ruling(saved: Ruling) -> Ruling {
  kind: Kind = match saved.kind {
    :word => :word
    :name(written) => return name_request(written).ruling
    :dialect(writer) => :dialect(Columnist.saved(writer.name) else fail blank_name)
    :slip(some(text)) => :slip(unless_blank(text))
    :slip(none) => :slip(none)
  }

  Ruling { word: form(saved.word).word, kind }
}
