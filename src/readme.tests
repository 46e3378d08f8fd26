// Runs each command that README.md shows after a $, and expects the output that's shown below it.
import server/scenarios { CommandResult, read_file, run_command, write_file }
import ./main

const readme: Str = embed "../README.md"
const example: [(Str, [u8])] = embed "../example/"

// Returns the indented lines at the start of the text, without their indent.
fn code_block(text: Str) -> Text {
  lines = text.lines()
  end = lines.find_where(line => line != "" and not line.starts_with("    ")) else lines.size
  "{lines[..end].map(line => line.trim_prefix("    ")).join("\n").trim_end()}\n"
}

test "the examples in README.md run as shown" with scenarios {
  sessions = readme.replace("\\\n", "").split_text("\n    $ ").map(session => "{session}")
  (command, some(below)) = sessions[each(1..sessions.size)].cut('\n') else panic("it has output")
  scenarios.run(main.main, autostart: false, () => {
    for (name, text) in example { write_file("example/{name}", text) }
    if command.strip_prefix("cat ") is some(file) {
      expect read_file(file) == code_block(below)
    } else {
      expect run_command(command.trim_prefix("tmp/avails "))
        == CommandResult { stdout: code_block(below) }
    }
  })
}
