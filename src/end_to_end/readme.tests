// README.md's first example has to run as it's shown.
import server/scenarios { run_command, write_file }
import ./tool { with_tool }

const readme: Str = embed "../../README.md"
const leak: Str = embed "../../examples/leak.txt"

// Whether this text is the whole of one of README.md's indented blocks.
fn is_shown(text: Str) -> Bool {
  lines = text.lines().map(line => if line.is_empty() { "\n" } else { "    {line}\n" })
  (_, some(after)) = readme.cut_text("\n\n{lines.join("")}\n") else return false
  not after.starts_with(" ")
}

test "README.md shows an outline, its command and just what that prints" with scenarios {
  expect is_shown(leak) and is_shown("tmp/main examples/leak.txt")
  with_tool(() => {
    write_file("examples/leak.txt", leak)
    result = run_command("examples/leak.txt")
    expect result.exit_code == 0 and result.stderr == "" and is_shown(result.stdout)
  })
}
