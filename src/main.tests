// These tests run the real main on a simulated machine.
import server/scenarios { CommandResult, run_command, start_command, write_file }
import ./samples { Cells, Side }
import ./scheme { Scheme }
import ./timing_model

// Every test starts with these files. Where it doesn't matter, a command multiplies a by x.
const usual_files: List<(Text, Text)> = [
  ("a", "1 2\n3 4\n5 6\n"),
  ("six", "1 2\n3 -4\n5 6\n-7 8\n9 10\n11 0\n"),
  ("twelve", List.filled_by(12, row => "{row + 1} {5 - 2 * row}\n").join("")),
  ("x", "1\n-1\n"),
  ("y", "10 0\n1 1\n"),
  ("vector", "1\n-2\n"),
  ("huge", "100000000000000000000 0\n1 3\n"),
  ("bad", "1 x\n"),
  ("empty", "\n"),
]

pub fn with_tool(scene: fn()) {
  files = usual_files.map(file => (file.0[..], file.1.bytes))
  scenarios.run(main, autostart: false, files: files, scene)
}

// Adds speeds.txt, with these figures.
pub fn with_speeds(speeds: Str, scene: fn()) {
  with_tool(() => {
    write_file("speeds.txt", speeds)
    scene()
  })
}

// An option that comes after these overrides them.
pub const perfect_network = "--delay 0ms --loss 0 --late 0 --repeat 0"

// The options for these workers to leave as the first round begins.
pub fn leaving(workers: [Int]) -> Text { workers.map(worker => "--leave {worker}=1").join(" ") }

const expected_files = embed "../test/expected/"

// The text of test/expected/NAME.txt.
pub fn expected(name: Str) -> Text {
  file = expected_files.first_where(each => each.0 == "{name}.txt") else panic("no such file")
  file.1.utf8_lossy()
}

// A run that prints just that text, and exits with 0.
pub fn success(name: Str) -> CommandResult { CommandResult { stdout: expected(name) } }

pub fn refusal(message: Str) -> CommandResult {
  CommandResult { exit_code: 2, stderr: "outrun: {message}\n" }
}

test "it prints each round's product, and then the waits" with scenarios {
  with_tool(() => {
    expect run_command("a x y --rounds 3 --workers 4 --leave 1=2 --leave 3=2") == success("run")
  })
}

test "what it prints is the textbook's product" (
  height: Side,
  depth: Side,
  workers: Side,
  cells: Cells,
  seed: u16,
) with scenarios {
  left = samples.filled(height, depth, cells)
  right = samples.filled(depth, 2, cells, start: 1)
  with_tool(() => {
    write_file("left", matrix_text.format(left))
    write_file("right", matrix_text.format(right))
    result = run_command("left right --workers {workers} --seed {seed} --slow 50 --loss 30")
    expect result.exit_code == 0
    expect result.stdout.starts_with(
      "Product 1\n{samples.plain_product(left, right)}\n{workers} worker"
    )
  })
}

// What the table's row with this label says for combined pieces, and then for copies.
pub fn table_row(stdout: Str, label: Str) -> List<Text> {
  line = stdout.lines().first_where(each => each.starts_with("{label}  ")) else panic("no such row")
  line[label.size..].words().filter(word => word != "ms").map(word => "{word}")
}

// A search of the command's weights found this: workers 39 and 59 weigh blocks 13 and 37 alike. So
// given the other 35 blocks, either's answer follows from the other's. Everyone else leaves.
test "a redundant combination is counted as one, and the round waits for more" with scenarios {
  departures = leaving([13, 37, 38] + List.filled_by(19, at => 40 + at))
  options = "--workers 59 --blocks 37 --slow 0 --delay 5ms --seed 2 --timeline"
  left = samples.filled(40, 2, [3, -1, 4, 1, -5, 9, 2])
  with_tool(() => {
    write_file("tall", matrix_text.format(left))
    result = run_command("tall y {perfect_network} {options} {departures}")
    expect result.exit_code == 0

    // It's the 37th piece to be answered, so merely counting them would end the round here.
    firsts = result.stdout.lines().filter(line => not line.ends_with(": repeated"))
    expect firsts[36] == "130.1 ms  worker 39 answers for piece 39 of round 1: redundant"
    expect result.stdout.contains(
      "Product 1\n{samples.plain_product(left, samples.of("10 0\n1 1"))}\n"
    )
    expect table_row(result.stdout, "New answers")[0] == "37"
    expect table_row(result.stdout, "Redundant answers")[0] == "1"
    expect result.stdout.contains(
      ": new\n{table_row(result.stdout, "Round 1")[0]} ms  round 1 is finished\n"
    )
  })
}

test "the table's counts are those of the timeline" (workers: Side, seed: u16) with scenarios {
  with_tool(() => {
    faults = "--loss 60 --repeat 30 --late 30"
    stdout =
      run_command("a x --rounds 5 --workers {workers} --seed {seed} {faults} --timeline").stdout
    for (label, words) in [
      ("New answers", ": new\n"),
      ("Repeated answers", ": repeated\n"),
      ("Redundant answers", ": redundant\n"),
      ("Answers from earlier rounds", ": stale\n"),
      ("Departures suspected", " seems to have left\n"),
      ("Replacements placed", " goes to worker "),
    ] {
      expect table_row(stdout, label)[0] == "{stdout.count(words)}"
    }
  })
}

fn printed_ms(time: Duration) -> Text { (time.float_seconds() * 1000.0).to_fixed(1) }

test "on a perfect network, it prints the model's waits for both schemes" (seed: u16)
    with scenarios {
  options = "--rounds 3 --workers 5 --slow 40 --slowdown 3 --leave 1=2 --leave 4=3 --seed {seed}"
  conditions = Conditions {
    seed,
    faults: Faults { delay: 0s, loss: 0, repeat: 0, late: 0 },
    slow: 40,
    slowdown: 3,
    departures: Departures([Departure { worker: 0, round: 1 }, Departure { worker: 3, round: 2 }]),
  }

  both =
    [Scheme.combined, :duplicated].map(scheme => timing_model.waits(scheme, 5, 3, 3, conditions))
  with_tool(() => {
    stdout = run_command("a x {options} {perfect_network}").stdout
    for round in 0..3 {
      expect table_row(stdout, "Round {round + 1}") == both.map(waits => printed_ms(waits[round]))
    }

    expect table_row(stdout, "Total wait")
      == both.map(waits => printed_ms(waits[0] + waits[1] + waits[2]))
  })
}

test "a summary has the same waits as a run that prints its products" with scenarios {
  with_tool(() => {
    options = "--workers 12 --blocks 6 --rounds 5 --slow 20 --seed 1"
    command = "six vector huge {perfect_network} {options}"
    expect run_command(command)
      == CommandResult { stdout: expected("five_products") + expected("five_waits") }
    expect run_command("{command} --summary") == success("five_waits")
  })
}

test "a summary leaves out the products and nothing else, even if it gives up" (
  last_leaves: Side,
  seed: u16,
) with scenarios {
  third = if last_leaves <= 4 { " --leave 3={last_leaves}" } else { "" }
  command = "a x y --rounds 4 --workers 3 --seed {seed} --leave 1=1 --leave 2=2{third}"
  with_tool(() => {
    full = run_command(command)
    (_, some(rest)) = full.stdout.cut_text("3 workers") else panic("there's no table")
    expect full.exit_code == Int(last_leaves <= 4)
    expect run_command("{command} --summary") == CommandResult { ..full, stdout: "3 workers{rest}" }
  })
}

test "with no extra workers, the two schemes are the same run" with scenarios {
  with_tool(() => {
    stdout = run_command("a x --rounds 9 --workers 3 --blocks 3 --leave 2=4 --summary").stdout
    expect stdout.starts_with("3 workers, 3 blocks\n")
    expect stdout.ends_with("Duplication waited 1.00 times as long.\n")
  })
}

test "rows that end with a carriage return alone aren't run together" with scenarios {
  with_tool(() => {
    write_file("column", "3\r4\r")
    expect run_command("column x") == refusal("x: its height is 2, but the matrix's width is 1")
    expect run_command("a column").stdout.starts_with("Product 1\n11\n25\n39\n")
  })
}

test "a hundred blocks are recovered from extra pieces alone" with scenarios {
  var column = List.filled_by(200, row => "{row + 1}")
  column[6] = "-18446744073709551617"
  column[99] = "10000000000000000000000000000000000000007"
  column[150] = "0"
  with_speeds(List.filled_by(200, worker => "{11990 - 10 * worker}").join(" "), () => {
    write_file("column", column.join("\n"))
    write_file("factor", "-3\n")
    expect run_command("column factor --speeds speeds.txt {perfect_network}")
      == success("slowest_first")
  })
}

test "a reader that goes away ends the tool with 141" with scenarios {
  with_tool(() => {
    process = start_command("a x")
    process.close_output()
    expect process.wait_for_exit(1m) == 141
  })
}
