// Helpers that run the real main on a simulated machine. The tests that use them are in command/,
// which has a file for each subject.
import server/scenarios { CommandResult, write_file }

// Every test starts with these files. Where it doesn't matter, a command multiplies a by x.
const usual_files: List<(Text, Text)> = [
  ("a", "1 2\n3 4\n5 6\n"),
  ("six", "1 2\n3 -4\n5 6\n-7 8\n9 10\n11 0\n"),
  ("twelve", List.filled_by(12, row => "{row + 1} {5 - 2 * row}\n").join("")),
  ("x", "1\n-1\n"),
  ("y", "10 0\n1 1\n"),
  ("vector", "1\n-2\n"),
  ("huge", "100000000000000000000 0\n1 3\n"),
  ("bad", "1 x\n"),
  ("empty", "\n"),
]

pub fn with_tool(scene: fn()) {
  files = usual_files.map(file => (file.0[..], file.1.bytes))
  scenarios.run(main, autostart: false, files: files, scene)
}

// Adds speeds.txt, with these figures.
pub fn with_speeds(speeds: Str, scene: fn()) {
  with_tool(() => {
    write_file("speeds.txt", speeds)
    scene()
  })
}

// An option that comes after these overrides them.
pub const perfect_network = "--delay 0ms --loss 0 --late 0 --repeat 0"

// The options for these workers to leave as the first round begins.
pub fn leaving(workers: [Int]) -> Text { workers.map(worker => "--leave {worker}=1").join(" ") }

const expected_files = embed "../test/expected/"

// The text of test/expected/NAME.txt.
pub fn expected(name: Str) -> Text {
  file = expected_files.first_where(each => each.0 == "{name}.txt") else panic("no such file")
  file.1.utf8_lossy()
}

// A run that prints just that text, and exits with 0.
pub fn success(name: Str) -> CommandResult { CommandResult { stdout: expected(name) } }

pub fn refusal(message: Str) -> CommandResult {
  CommandResult { exit_code: 2, stderr: "outrun: {message}\n" }
}

// What the table's row with this label says for combined pieces, and then for copies.
pub fn table_row(stdout: Str, label: Str) -> List<Text> {
  line = stdout.lines().first_where(each => each.starts_with("{label}  ")) else panic("no such row")
  line[label.size..].words().filter(word => word != "ms").map(word => "{word}")
}
