// These tests run the real main on a simulated machine.
import server/scenarios { CommandResult, read_file, run_command, write_file }

// Runs a command that has to succeed, and returns what it printed.
fn output_of(command: Str) -> Text {
  ran = run_command(command)
  expect (ran.exit_code, ran.stderr) == (0, "")
  ran.stdout
}

fn with_wordbook(scene: fn()) {
  scenarios.run(main, autostart: false, () => {
    expect output_of("init") == "Wrote changes.txt and endings.txt.\n"
    scene()
  })
}

test "init leaves the volunteers' own tables alone" with scenarios {
  with_wordbook(() => {
    write_file("wordbook/endings.txt", "au\n")
    expect output_of("init") == "Both tables are there already.\n"
    expect read_file("wordbook/endings.txt") == "au\n"
  })
}
