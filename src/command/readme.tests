// The examples in README.md.
import server/scenarios { run_command, write_file }
import ../main { with_speeds }

const readme: [u8] = embed "../../README.md"
const example_speeds: [u8] = embed "../../examples/speeds.txt"
const example_matrix: [u8] = embed "../../examples/matrix.txt"
const example_input: [u8] = embed "../../examples/first.txt"

test "the sweep in README.md runs as shown" with scenarios {
  with_speeds(example_speeds.utf8_lossy(), () => {
    write_file("matrix.txt", example_matrix)
    write_file("first.txt", example_input)
    result = run_command("matrix.txt first.txt --speeds speeds.txt --sweep")
    expect result.exit_code == 0
    expect readme.utf8_lossy()
      .replace("\n    ", "\n")
      .contains("speeds.txt --sweep\n{result.stdout}")
  })
}
