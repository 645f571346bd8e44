// The rulings that volunteers ask for, whether in a command or on a sheet.
import ./book { Book, Ruling }
import ./parse
import ./tables { Tables }
import ./verdicts { Usage }
import ./words { Form }

// A ruling, and the form that was typed or marked. That has a columnist only for a dialect
// spelling.
pub data Request { ruling: Ruling, usage: Usage }

pub fn Request.of(ruling: Ruling, typed: Str) -> Request {
  columnist = if ruling.kind is :dialect(writer) { writer.key } else { none }
  Request { ruling, usage: Usage { form: Form.of(parse.word(typed)), columnist } }
}

// Returns false if the book says this already. Fails if it says something else.
pub fn Request.grant(self, edit rulings: Book) -> Bool {
  // Nobody who writes a new slip's correction is told to correct it to itself.
  claim if succeeds and result {
    every grammar: Tables, writer: Usage {
      if @ruling.corrected_form() == writer.form and writer.form.word == @ruling.word {
        verdicts.judge(rulings, grammar, writer) is :accepted(_)
      }
    }
  }

  rulings.add(@ruling)
}
