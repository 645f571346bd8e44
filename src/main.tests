// Helpers for the tests in src/scenes, which run the real main on a simulated machine. Each file
// there has one topic.
import server/scenarios { read_file, run_command, write_file }

pub fn with_wordbook(scene: fn()) {
  scenarios.run(main, autostart: false, () => {
    expect output_of("init") == "Wrote changes.txt and endings.txt.\n"
    scene()
  })
}

// Runs a command that has to succeed, and returns what it printed.
pub fn output_of(command: Str) -> Text {
  ran = run_command(command)
  expect (ran.exit_code, ran.stderr) == (0, "")
  ran.stdout
}

// Runs a command that has to be refused, and returns its message.
pub fn refusal_of(command: Str) -> Text {
  ran = run_command(command)
  expect (ran.exit_code, ran.stdout) == (1, "")
  ran.stderr.trim_prefix("wordbook: ").trim_suffix("\n")
}

pub fn expect_lines(command: Str, lines: [Str]) { expect output_of(command).lines() == lines }

pub fn run_all(command_lines: [Str]) {
  for command in command_lines { _ = output_of(command) }
}

// Returns the rows under a report's heading.
pub fn rows_in(report: Str, title: Str) -> List<Str> {
  section = report.split_text("\n\n").first_where(part => part.starts_with(title)) else return []
  section.lines()[1..]
}

// Returns the second column of a report's section, which is what it says about each form.
pub fn remarks_in(report: Str, title: Str) -> List<Text> {
  rows_in(report, title).map(row => Text((row.trim().cut(' ').1 else "").cut_text(" a:").0.trim()))
}

// Returns rulings.json as it might be written by hand. Each ruling is a word, and its kind in JSON.
pub fn rulings_json(rulings: [(Text, Text)]) -> Text {
  entries = rulings.map(((word, kind)) => "\{\"word\": \"{word}\", \"kind\": {kind}}")
  "\{\"rulings\": [{entries.join(", ")}]}"
}

pub fn write_rulings(rulings: [(Text, Text)]) {
  write_file("wordbook/rulings.json", rulings_json(rulings))
}

pub const sheet_heading = "mark|form|base|columnist|correction|uses|where|others|earlier"

// Returns a sheet's rows below its heading, with a bar for each tab.
pub fn sheet_rows(command: Str) -> List<Text> {
  printed = output_of(command)
  expect printed.ends_with("\n") and not printed.has('|')
  lines = printed.lines().map(line => line.replace("\t", "|"))
  expect lines[0] == sheet_heading
  lines[1..]
}

// A bar stands for a tab.
pub fn write_sheet(file: Str, rows: [Text]) {
  write_file(file, rows.map(row => "{row.replace("|", "\t")}\n").join(""))
}

// Applies a sheet that has to be refused, and returns each line of the refusal.
pub fn faults_of(file: Str) -> List<Text> {
  saved = read_file("wordbook/rulings.json")
  refusal = refusal_of("apply {file}")
  expect refusal_of("apply {file} --dry-run") == refusal
  expect read_file("wordbook/rulings.json") == saved
  refusal.split_text("\nwordbook: ").map(line => Text(line))
}

// Writes each character as an escape in a JSON string.
pub fn escaped(text: Str) -> Text { text.char_list().map(c => `\u` + Int(c).hex(4)).join("") }

// Files to write and commands to run, in which a star stands for some text. A file whose name
// starts with book/ is in the session's own wordbook, and so are the ones in `saved`.
pub data Session { files: List<(Text, Text)>, commands: List<Text>, saved: List<Text> }

// Expects the same to be printed and saved, whichever text the stars stand for.
pub fn Session.expect_same(self, pasted: Str, plain: Str) {
  with_wordbook(() => {
    expect @transcript(pasted, book: "pasted") == @transcript(plain, book: "plain")
  })
}

fn Session.transcript(self, star: Str, book: Str) -> List<Text> {
  run_all(["init --book {book}"])
  for (file, text) in @files {
    filling: Text = if file.ends_with(".json") { escaped(star) } else { star }
    write_file(file.replace("book/", "{book}/"), text.replace("*", filling))
  }

  runs = @commands.map(command => run_command("{command.replace("*", star)} --book {book}"))
  runs.map(ran => "{ran.exit_code} {ran.stdout} {ran.stderr}")
    + @saved.map(file => read_file("{book}/{file}") else panic("{file} wasn't saved"))
}
