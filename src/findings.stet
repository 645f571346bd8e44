// Works out what there is to say about an issue, for its report and for its sheet.
import ./articles { Issue, Sighting }
import ./book { Book }
import ./capitals
import ./departures { Departure, Precedents }
import ./history { History }
import ./queries { Query }
import ./tables { Tables }
import ./verdicts { Reading, Verdict }

pub data Findings { asked: List<Query>, slips: Remarks, departed: Remarks, doubles: Remarks }

// One word can get different remarks, as when only one columnist has a ruling on it.
pub data Remark { word: Text, text: Text }

// The places that each remark is about.
pub type Remarks = Map<Remark, List<Sighting>>

pub fn of(rulings: Book, grammar: Tables, past: History, issue: Issue) -> Findings {
  asked = queries.of(rulings, grammar, issue.sightings)
  precedents = Precedents.of(rulings, grammar, past)
  var slips: Remarks = Map(), departed: Remarks = Map(), doubles: Remarks = Map()
  for usage, sightings in issue.sightings {
    word = usage.form.word
    verdict = verdicts.judge(rulings, grammar, usage)
    if slip_remark(verdict) is some(text) { note(edit slips, word, text, sightings) }
    if both_bases(verdict) is some(text) { note(edit doubles, word, text, sightings) }
    if precedents.departure(grammar, usage, verdict) is some(departure) {
      note(edit departed, word, earlier_spelling(rulings, departure), sightings)
    }
  }

  Findings { asked, slips, departed, doubles }
}

fn note(edit remarks: Remarks, word: Text, text: Text, sightings: [Sighting]) {
  remarks.get_or_insert(Remark { word, text }, []).extend(sightings)
}

// Says why a form has to be corrected, if it does.
fn slip_remark(verdict: Verdict) -> Text? {
  match verdict {
    :slip(slips, others) => {
      if slips[0].derivation.is_unchanged() { return slips[0].ruling.description() }
      var sources =
        verdicts.distinct_bases(slips).map(slip => "{described(slip)}, {slip.ruling.description()}")
      if not others.is_empty() { sources.push(alternatives(others)) }
      "from {sources.join(", or from ")}"
    }
    :lower_case_name(name) => "the name is written {name.spelling()}"
    :accepted(_) | :unfamiliar => none
  }
}

fn earlier_spelling(rulings: Book, departure: Departure) -> Text {
  shown = capitals.as_ruled(rulings, departure.earlier)
  "{shown} ×{departure.uses.count}, last in issue {departure.uses.last_issue}"
}

fn both_bases(verdict: Verdict) -> Text? {
  // A form is remarked on exactly when two different accepted words give it, slip or not.
  claim (result is not none)
    == (verdict is :accepted(bases) | :slip(_, bases) and any one in bases {
      any other in bases { one.ruling.word != other.ruling.word }
    })

  :accepted(found) | :slip(_, found) = verdict else return none
  if verdicts.distinct_bases(found).size > 1 { alternatives(found) } else { none }
}

fn alternatives(found: [Reading]) -> Text {
  verdicts.distinct_bases(found).map(reading => described(reading)).join(" or ")
}

fn described(reading: Reading) -> Text {
  base = reading.ruling.spelling()
  if reading.derivation.is_unchanged() { base } else { "{base} ({reading.derivation.steps()})" }
}
