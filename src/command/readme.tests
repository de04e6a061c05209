// The examples in README.md run as they're shown.
import server/scenarios { run_command, write_file }
import ../main { with_tool }
import ../samples { example }

const readme: [u8] = embed "../../README.md"
const all_columns: [u8] = embed "../../examples/all_columns.csv"

// The text as README.md shows it: indented, with an empty line on each side.
fn as_block(text: Str) -> Text {
  var block = "\n\n"
  for line in text.lines() {
    block.add(if line.is_empty() { "\n" } else { "    {line}\n" })
  }

  block + "\n"
}

test "README.md shows its first example's whole file and output" with scenarios {
  with_tool(() => {
    write_file("returns.csv", all_columns)
    ran = run_command("returns.csv")
    expect readme.contains(as_block(all_columns.utf8_lossy()))
    expect ran.exit_code == 0 and readme.contains(as_block(ran.stdout))
  })
}

test "README.md's story of a delayed refund is made of that run's lines" with scenarios {
  with_tool(() => {
    write_file("returns.csv", example)
    lines =
      run_command("returns.csv --seed 207 --follow radio").stdout.lines().map(line => "{line}")
    shown = readme.utf8_lossy()
      .lines()
      .map(line => "{line}")
      .filter(line => line.contains("  radio     "))
    expect shown.size == 6
    for line in shown { expect lines.any(printed => printed.trim() == line.trim()) }
  })
}
