// The rulings that volunteers ask for, whether in a command or on a sheet.
import ./book { Book, Kind, Ruling }
import ./problem { Problem }
import ./tables { Tables }
import ./verdicts { Usage }
import ./words { Form }

// A ruling, and the form that was typed or marked. That has a columnist only for a dialect
// spelling.
pub data Request { ruling: Ruling, usage: Usage }

// Asks for a ruling on the very form.
pub fn Request.of(take form: Form, take kind: Kind) -> Request {
  columnist = if kind is :dialect(writer) { writer.key } else { none }
  Request { ruling: Ruling { word: form.word, kind }, usage: Usage { form, columnist } }
}

// Returns false if the book says this already. Fails if it says something else, or if a slip
// wouldn't do what was meant.
pub fn Request.grant(self, edit rulings: Book) -> Bool {
  // A word that's rejected is then reported as a slip, just as it was typed.
  claim if succeeds and @ruling.kind is :slip(_) and @usage.form.word == @ruling.word {
    every grammar: Tables {
      verdicts.judge(rulings, grammar, Usage { form: @usage.form, columnist: none }) is :slip(_, _)
    }
  }

  // Nobody who writes a new slip's correction is told to correct it to itself.
  claim if succeeds and result {
    every grammar: Tables, writer: Usage {
      if @ruling.advised_form() == writer.form and writer.form.word == @ruling.word {
        verdicts.judge(rulings, grammar, writer) is :accepted(_)
      }
    }
  }

  if @ruling.kind is :slip(_) and name_for(rulings, @usage.form) is some(name) {
    fail Problem {
      message: "{name.spelling()} is an accepted name. To reject it, run `withdraw {name.spelling()} --name` first",
    }
  }

  if @ruling.advised_form() is some(advised)
      and advised.word == @ruling.word
      and not rulings.rulings.has(@ruling.subject())
      and name_for(rulings, advised) is none {
    fail Problem {
      message: "{@ruling.word} can't be a slip for its own spelling. If it's a name, accept it with `name` first, and give that as the correction",
    }
  }

  rulings.add(@ruling)
}

// Returns the accepted name that the form is, which takes a capital.
fn name_for(rulings: Book, form: Form) -> Ruling? {
  if form.is_capitalized { rulings.name_spelled(form.word) } else { none }
}
