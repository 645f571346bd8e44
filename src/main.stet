// The command line. README.md says how it's used.
import cli
import io
import printf
import system
import ./articles { Issue }
import ./commands
import ./folder
import ./history { IssueNumber }
import ./marks
import ./problem { Problem, Problems }

// Rulings are only saved by these three, whose claims say that none is lost.
claim never uses folder.Folder.save_rulings except [
  commands.make_rulings,
  commands.apply,
  commands.withdraw,
]

// Builds a Welsh paper's own word list, issue by issue.
data Options {
  book: cli.File?,  // the wordbook's folder, if it isn't ./wordbook
  command: Command,
}

type Command =
  | init  // make the folder, with tables of changes and endings to start from
  // report on an issue, and record its spellings
  | check(issue: IssueNumber, articles: Files, Check)
  // print an issue's new words as a sheet to mark, and record nothing
  | sheet(issue: IssueNumber, articles: Files)
  | apply(sheet: cli.File, Apply)   // make the rulings that are marked on a sheet
  | accept(words: Words)            // accept base words, and so their derived forms
  | name(names: Words)              // accept names
  | dialect(words: Words, Dialect)  // accept spellings for one columnist
  | reject(words: Words, Reject)    // remember slips
  | withdraw(word: Text, Withdraw)  // withdraw a ruling, and so its derived forms
  | explain(form: Text, Explain)    // show how a form comes from its base words
  | list                            // print every ruling

type Files = List<cli.File> where it.size > 0
type Words = List<Text> where it.size > 0

data Check {
  dry_run: Bool,  // record nothing
}

data Apply {
  dry_run: Bool,  // save nothing
}

data Dialect {
  columnist: Text,  // the name in the columnist's byline
}

data Reject {
  correction: Text?,  // what should be written instead
}

data Withdraw {
  is_name: Bool,     // withdraw the ruling that it's a name
  columnist: Text?,  // withdraw this columnist's dialect spelling
} where not is_name or columnist is none, "give --name or --by, but not both"

data Explain {
  columnist: Text?,  // who wrote it
}

Options is cli.Cli { book as "--book FOLDER", command as "COMMAND" }
Dialect is cli.Cli { columnist as "--by COLUMNIST" }
Reject is cli.Cli { correction as "--for CORRECTION" }
Withdraw is cli.Cli { is_name as "--name", columnist as "--by COLUMNIST" }
Explain is cli.Cli { columnist as "--by COLUMNIST" }

fn run(options: Options) -> Text {
  path = options.book?.path() else "wordbook"
  match options.command {
    :init => commands.init(path)
    :check(number, files, check) => commands.check(path, number, read_issue(files), check.dry_run)
    :sheet(number, files) => commands.sheet(path, number, read_issue(files))
    :apply(file, apply) =>
      commands.apply(path, file.text(), marks.rows(io.read_text(file.path())), apply.dry_run)
    :accept(words) => commands.accept(path, words)
    :name(names) => commands.accept_names(path, names)
    :dialect(words, dialect) => commands.accept_dialect(path, words, dialect.columnist)
    :reject(words, reject) => commands.reject(path, words, reject.correction)
    :withdraw(word, withdraw) => commands.withdraw(path, word, withdraw.is_name, withdraw.columnist)
    :explain(form, explain) => commands.explain(path, form, explain.columnist)
    :list => commands.list(path)
  }
}

// A repeated name is read once. Names are compared by their bytes, since two that aren't UTF-8 may
// have the same text.
fn read_issue(files: [cli.File]) -> Issue {
  var issue = Issue.new(), seen = Set<List<u8>>()
  for file in files {
    if not seen.add(file.setting().exact_bytes()) { continue }
    issue.add_article(file.text(), io.read_text(file.path()))
  }

  issue
}

// Bylines come from other people's files, and mustn't be able to control the terminal.
fn printable(output: Str) -> Text {
  output.split('\n').map(line => printf.replace_control_chars(line)).join("\n")
}

fn main() -> u8 {
  options = cli.read<Options>("wordbook", reject_repeats: true) catch e { return cli.report(e) }
  output = run(options) catch e {
    messages: List<Text> = match e {
      Problem(problem) => [problem.message]
      Problems(problems) => problems.messages
      io.Error(failure) => ["{failure.unquoted()}"]
    }

    for message in messages { Log.line("wordbook: {system.unquoted_line(message)}") }
    return 1
  }

  // A sheet needs its tabs, and each of its cells is printable already.
  shown = if options.command is :sheet(_, _) { output } else { printable(output) }
  io.write_stdout(shown) catch e { return io.report(3, "wordbook: the output was lost: {e}") }

  0
}
