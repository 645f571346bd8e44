// What past issues wrote. Only forms are recorded, and they're judged afresh each time, so that a
// later ruling or withdrawal applies to them too.
import json { Json }
import ./articles { Issue }
import ./verdicts { Usage }

pub type IssueNumber = Int where it >= 0

// How often each writer used each form in one issue.
pub type Record { pub readonly writers: List<Writer> }

pub data Writer {
  columnist: Text?,
  lower_case: Map<Text, u32> = Map(),
  capitalized: Map<Text, u32> = Map(),
}

pub Record is Json { is_saved = true }

pub type Count = Int where it >= 0

pub data Uses { count: Count, last_issue: IssueNumber }

pub type History { pub readonly uses: Map<Usage, Uses> }

pub fn Record.of(issue: Issue) -> Record {
  var writers = Map<Text?, Writer>()
  for usage, sightings in issue.sightings {
    edit writer = writers.get_or_insert(usage.columnist, Writer { columnist: usage.columnist })
    edit counts = if usage.form.is_capitalized { writer.capitalized } else { writer.lower_case }
    counts[usage.form.word] = u32(sightings.size)
  }

  Record { writers: writers.values() }
}

pub fn History.new() -> History { History { uses: Map() } }

pub fn History.add(edit self, number: IssueNumber, take counts: List<(Usage, Count)>) {
  for (usage, count) in take counts {
    @uses.get_or_insert(usage, Uses.none_yet()).add(Uses { count, last_issue: number })
  }
}

pub fn Uses.none_yet() -> Uses { Uses { count: 0, last_issue: 0 } }

pub fn Uses.add(edit self, more: Uses) {
  @count += more.count
  @last_issue = max(@last_issue, more.last_issue)
}
