// Reads what volunteers type, whether in a command, on a sheet or by hand in rulings.json.
import unicode
import ./book { Columnist, Kind }
import ./problem { Problem }
import ./requests { Request }
import ./words { Form }

pub fn form(typed: Str) -> Form { Form.of(word(typed)) }

fn word(typed: Str) -> Text {
  words.single_word(typed) else fail Problem {
    message: "\"{words.without_ligatures(typed)}\" isn't one word. Give each word by itself, with no digits or contractions",
  }
}

pub const blank_name = Problem { message: "the columnist's name is blank" }

pub fn columnist(typed: Str) -> Columnist { Columnist.named(typed) else fail blank_name }

pub fn correction(typed: Str) -> Text {
  unless_blank(typed) else fail Problem { message: "the correction is blank" }
}

pub fn unless_blank(typed: Str) -> Text? {
  plain = words.normalize(typed)
  if unicode.trim(plain).is_empty() { none } else { plain }
}

pub fn request(typed: Str, take kind: Kind) -> Request { Request.of(form(typed), kind) }

pub fn name_request(typed: Str) -> Request {
  written = word(typed)
  name = Form.of(written)
  if not name.is_capitalized {
    fail Problem { message: "the name {written} needs a capital letter" }
  }

  Request.of(name, :name(written))
}
