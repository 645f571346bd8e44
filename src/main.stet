// The command line. README.md says how it's used.
import cli
import io
import ./folder

// Builds a Welsh paper's own word list, issue by issue.
data Options {
  book: cli.File?,  // the wordbook's folder, if it isn't ./wordbook
  command: Command,
}

type Command =
  | init  // make the folder, with tables of changes and endings to start from

Options is cli.Cli { book as "--book FOLDER", command as "COMMAND" }

// Returns what to print.
fn run(options: Options) -> Text {
  path = options.book?.path() else "wordbook"
  match options.command {
    :init => {
      made = folder.create(path)
      if made.is_empty() {
        "Both tables are there already.\n"
      } else {
        "Wrote {made.join(" and ")}.\n"
      }
    }
  }
}

fn main() -> u8 {
  options = cli.read<Options>("wordbook") catch e { return cli.report(e) }
  output = run(options) catch e { return io.report(1, "wordbook: {e}") }
  io.write_stdout(output) catch e { return io.report(3, "wordbook: the output was lost: {e}") }
  0
}
