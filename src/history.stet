// What past issues wrote. Only forms are recorded, and they're judged afresh each time, so that a
// later ruling or withdrawal applies to them too.
import json { Json }
import unicode
import ./articles { Issue }
import ./book { Columnist }
import ./verdicts { Usage }
import ./words { Form }

pub type IssueNumber = Int where it >= 0

// How often each writer used each form in one issue.
pub type Record { writers: List<Writer> }

data Writer {
  columnist: Text?,
  lower_case: Map<Text, u32> = Map(),
  capitalized: Map<Text, u32> = Map(),
}

pub Record is Json { is_saved = true }

type Count = Int where it >= 0

pub data Uses { count: Count, last_issue: IssueNumber }

pub type History { pub readonly uses: Map<Usage, Uses> }

pub fn Record.of(issue: Issue) -> Record {
  var writers = Map<Text?, Writer>()
  for usage, sightings in issue.sightings {
    edit writer = writers.get_or_insert(usage.columnist, Writer { columnist: usage.columnist })
    edit counts = if usage.form.is_capitalized { writer.capitalized } else { writer.lower_case }
    counts[usage.form.word] = u32(sightings.size)
  }

  Record { writers: writers.values() }
}

pub fn History.new() -> History { History { uses: Map() } }

pub fn History.add(edit self, number: IssueNumber, record: Record) {
  for writer in record.writers {
    columnist = writer.columnist.map(key => Columnist.saved(key)?.key else key)
    for is_capitalized in [false, true] {
      for word, count in if is_capitalized { writer.capitalized } else { writer.lower_case } {
        usage = Usage { form: Form { word: in_plain_letters(word), is_capitalized }, columnist }
        @uses.get_or_insert(usage, Uses.none_yet()).add(Uses { count, last_issue: number })
      }
    }
  }
}

// An older record may have ligatures. An accent after one belongs to its last letter.
fn in_plain_letters(saved: Str) -> Text {
  plain = words.without_ligatures(saved)
  if plain == saved { plain } else { unicode.nfc(plain) }
}

pub fn Uses.none_yet() -> Uses { Uses { count: 0, last_issue: 0 } }

pub fn Uses.add(edit self, more: Uses) {
  @count += more.count
  @last_issue = max(@last_issue, more.last_issue)
}
