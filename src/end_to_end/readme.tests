// README.md's examples run as they're shown.
import server/scenarios { CommandResult, run_command }
import /src/main { with_tool }

const readme: [u8] = embed "../../README.md"

// Returns what's in each of the page's fenced blocks of this language.
fn blocks(language: Str) -> List<Text> {
  page = readme.utf8_lossy()
  page.split_text("```").filter_map(piece => "{try piece.strip_prefix("{language}\n")}")
}

test "each command in README.md prints the output that follows it" with scenarios {
  commands = blocks("sh")
  outputs = blocks("text")
  expect not commands.is_empty() and commands.size == outputs.size
  with_tool(() => {
    for at, block in commands {
      (command, script) = block.trim_suffix("EOF\n").cut_text(" <<'EOF'\n")
      expect run_command(command.trim_prefix("tmp/reels ").trim(), input: script else "")
        == CommandResult { stdout: outputs[at] }
    }
  })
}
