// The examples in README.md. Each is an indented command after "$ ", and then what it prints.
import server/scenarios { CommandResult, run_command, write_file }
import ../main { with_tool }

const readme: [u8] = embed "../../README.md"
const example_files = embed "../../examples/"

data Example { command: Text, output: Text }

fn examples() -> List<Example> {
  parts = readme.utf8_lossy().replace(" \\\n", "").split_text("\n    $ ").map(part => "{part}")
  parts[1..].map(part => {
    lines = part.lines()
    end = lines[1..].find_where(line => line != "" and not line.starts_with("    "))
      else lines.size - 1
    output = lines[1..1 + end].map(line => line.trim_prefix("    ")).join("\n")
    Example { command: lines[0], output: "{output.trim_end()}\n" }
  })
}

test "every example in README.md runs as shown" with scenarios {
  with_tool(() => {
    for (name, contents) in example_files { write_file("examples/{name}", contents) }

    expect examples().count(example => example.command.starts_with("tmp/main ")) == 4
    for example in examples() {
      match example.command.cut(' ') {
        ("cat", some(path)) => expect scenarios.read_file(path) == example.output
        ("tmp/main", some(arguments)) => {
          expect run_command(arguments) == CommandResult { stdout: example.output }
        }
        else => panic("a test can't run this command")
      }
    }
  })
}
