// The one way in which commands and sheets make rulings: each request in turn, and then the new
// slips' corrections. Here and in its callers, `was` is the book before that, and `now` is after.
import ./book { Book, Ruling }
import ./corrections
import ./requests { Request }
import ./tables { Tables }
import ./verdicts

// What's promised of any command or sheet that makes rulings.
pub spec fn grants_just(was: Book, now: Book, grammar: Tables, asked: [Request]) -> Bool {
  book.keeps_every_ruling(was, now)
    and (every request in asked { is_ruled(now, request.ruling) })
    and adds_only_asked(was, now, asked)
    and every request in asked {
      not corrections.leaves_new(was, now, grammar, request.ruling)
    }
}

// Whether the book has the ruling, though perhaps with its columnist's name typed another way.
spec fn is_ruled(rulings: Book, ruling: Ruling) -> Bool {
  rulings.rulings.get(ruling.subject()) is some(made)
    and (made == ruling or ruling.kind is :dialect(_))
}

// Whether each new ruling was asked for, or is a new slip's correction and nobody's dialect.
spec fn adds_only_asked(was: Book, now: Book, asked: [Request]) -> Bool {
  every subject, ruling in now.rulings {
    was.rulings.has(subject)
      or (any request in asked { request.ruling == ruling })
      or (not corrections.is_dialect(now, ruling.word)
        and any request in asked { corrections.asks_for(was, request.ruling, ruling) })
  }
}

// A ruling that the book now has, and whether it was just made or was there already.
pub data Grant { ruling: Ruling, is_new: Bool }

// The book to save, and what to confirm. Accepted corrections come last.
pub data Outcome { now: Book, grants: List<Grant> }

pub type Draft {
  pub readonly was: read Book,
  pub readonly now: Book,
  pub readonly grants: List<Grant>,
}
  claim book.keeps_every_ruling(@was, @now)
  claim every grant in @grants { is_ruled(@now, grant.ruling) }
  claim every subject, ruling in @now.rulings {
    @was.rulings.has(subject) or @grants.has(Grant { ruling, is_new: true })
  }

pub fn Draft.of(was: Book) -> Draft { Draft { was, now: was, grants: [] } }

// Whether the draft has granted these requests, and no others.
pub spec fn Draft.is_of(self, asked: [Request]) -> Bool {
  (every request in asked {
    any grant in @grants { grant.ruling == request.ruling }
  })
    and every grant in @grants {
      any request in asked { grant.ruling == request.ruling }
    }
}

// Fails as `Request.grant` does, and the draft can then go on without that request.
pub fn Draft.add(edit self, request: Request) {
  is_new = request.grant(edit @now)
  @grants.push(Grant { ruling: request.ruling, is_new })
}

pub fn Draft.finish(take self, grammar: Tables) -> Outcome {
  claim every asked: List<Request> {
    if @is_of(asked) { grants_just(@was, result.now, grammar, asked) }
  }

  claim verdicts.only_adds_words(@now, result.now)

  made = @grants.filter_map(grant => if grant.is_new { grant.ruling } else { none })
  var outcome = Outcome { now: @now, grants: @grants }
  for word in corrections.accept(@was, edit outcome.now, grammar, made) {
    outcome.grants.push(Grant { ruling: word, is_new: true })
  }

  outcome
}
