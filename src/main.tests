// These tests run the real main on a simulated machine.
import server/scenarios { CommandResult, run_command, start_command, write_file }
import ./samples { Cells, Side }
import ./scheme { Scheme }
import ./timing_model

// Every test starts with these files. Where it doesn't matter, a command multiplies a by x.
const usual_files: List<(Text, Text)> = [
  ("a", "1 2\n3 4\n5 6\n"),
  ("six", "1 2\n3 -4\n5 6\n-7 8\n9 10\n11 0\n"),
  ("twelve", List.filled_by(12, row => "{row + 1} {5 - 2 * row}\n").join("")),
  ("x", "1\n-1\n"),
  ("y", "10 0\n1 1\n"),
  ("vector", "1\n-2\n"),
  ("huge", "100000000000000000000 0\n1 3\n"),
  ("bad", "1 x\n"),
  ("empty", "\n"),
]

pub fn with_tool(scene: fn()) {
  files = usual_files.map(file => (file.0[..], file.1.bytes))
  scenarios.run(main, autostart: false, files: files, scene)
}

// Adds speeds.txt, with these figures.
pub fn with_speeds(speeds: Str, scene: fn()) {
  with_tool(() => {
    write_file("speeds.txt", speeds)
    scene()
  })
}

// An option that comes after these overrides them.
pub const perfect_network = "--delay 0ms --loss 0 --late 0 --repeat 0"

// The options for these workers to leave as the first round begins.
pub fn leaving(workers: [Int]) -> Text { workers.map(worker => "--leave {worker}=1").join(" ") }

const expected_files = embed "../test/expected/"

// The text of test/expected/NAME.txt.
pub fn expected(name: Str) -> Text {
  file = expected_files.first_where(each => each.0 == "{name}.txt") else panic("no such file")
  file.1.utf8_lossy()
}

// A run that prints just that text, and exits with 0.
pub fn success(name: Str) -> CommandResult { CommandResult { stdout: expected(name) } }

pub fn refusal(message: Str) -> CommandResult {
  CommandResult { exit_code: 2, stderr: "outrun: {message}\n" }
}

test "it prints each round's product, and then the waits" with scenarios {
  with_tool(() => {
    expect run_command("a x y --rounds 3 --workers 4 --leave 1=2 --leave 3=2") == success("run")
  })
}

test "what it prints is the textbook's product" (
  height: Side,
  depth: Side,
  workers: Side,
  cells: Cells,
  seed: u16,
) with scenarios {
  left = samples.filled(height, depth, cells)
  right = samples.filled(depth, 2, cells, start: 1)
  with_tool(() => {
    write_file("left", matrix_text.format(left))
    write_file("right", matrix_text.format(right))
    result = run_command("left right --workers {workers} --seed {seed} --slow 50 --loss 30")
    expect result.exit_code == 0
    expect result.stdout.starts_with(
      "Product 1\n{samples.plain_product(left, right)}\n{workers} worker"
    )
  })
}

// What the table's row with this label says for combined pieces, and then for copies.
pub fn table_row(stdout: Str, label: Str) -> List<Text> {
  line = stdout.lines().first_where(each => each.starts_with("{label}  ")) else panic("no such row")
  line[label.size..].words().filter(word => word != "ms").map(word => "{word}")
}

// A search of the command's weights found this: workers 39 and 59 weigh blocks 13 and 37 alike. So
// given the other 35 blocks, either's answer follows from the other's. Everyone else leaves.
test "a redundant combination is counted as one, and the round waits for more" with scenarios {
  departures = leaving([13, 37, 38] + List.filled_by(19, at => 40 + at))
  options = "--workers 59 --blocks 37 --slow 0 --delay 5ms --seed 2 --timeline"
  left = samples.filled(40, 2, [3, -1, 4, 1, -5, 9, 2])
  with_tool(() => {
    write_file("tall", matrix_text.format(left))
    result = run_command("tall y {perfect_network} {options} {departures}")
    expect result.exit_code == 0

    // It's the 37th piece to be answered, so merely counting them would end the round here.
    firsts = result.stdout.lines().filter(line => not line.ends_with(": repeated"))
    expect firsts[36] == "130.1 ms  worker 39 answers for piece 39 of round 1: redundant"
    expect result.stdout.contains(
      "Product 1\n{samples.plain_product(left, samples.of("10 0\n1 1"))}\n"
    )
    expect table_row(result.stdout, "New answers")[0] == "37"
    expect table_row(result.stdout, "Redundant answers")[0] == "1"
    expect result.stdout.contains(
      ": new\n{table_row(result.stdout, "Round 1")[0]} ms  round 1 is finished\n"
    )
  })
}

test "the table's counts are those of the timeline" (workers: Side, seed: u16) with scenarios {
  with_tool(() => {
    faults = "--loss 60 --repeat 30 --late 30"
    stdout =
      run_command("a x --rounds 5 --workers {workers} --seed {seed} {faults} --timeline").stdout
    for (label, words) in [
      ("New answers", ": new\n"),
      ("Repeated answers", ": repeated\n"),
      ("Redundant answers", ": redundant\n"),
      ("Answers from earlier rounds", ": stale\n"),
      ("Departures suspected", " seems to have left\n"),
      ("Replacements placed", " goes to worker "),
    ] {
      expect table_row(stdout, label)[0] == "{stdout.count(words)}"
    }
  })
}

fn printed_ms(time: Duration) -> Text { (time.float_seconds() * 1000.0).to_fixed(1) }

test "on a perfect network, it prints the model's waits for both schemes" (seed: u16)
    with scenarios {
  options = "--rounds 3 --workers 5 --slow 40 --slowdown 3 --leave 1=2 --leave 4=3 --seed {seed}"
  conditions = Conditions {
    seed,
    faults: Faults { delay: 0s, loss: 0, repeat: 0, late: 0 },
    slow: 40,
    slowdown: 3,
    departures: Departures([Departure { worker: 0, round: 1 }, Departure { worker: 3, round: 2 }]),
  }

  both =
    [Scheme.combined, :duplicated].map(scheme => timing_model.waits(scheme, 5, 3, 3, conditions))
  with_tool(() => {
    stdout = run_command("a x {options} {perfect_network}").stdout
    for round in 0..3 {
      expect table_row(stdout, "Round {round + 1}") == both.map(waits => printed_ms(waits[round]))
    }

    expect table_row(stdout, "Total wait")
      == both.map(waits => printed_ms(waits[0] + waits[1] + waits[2]))
  })
}

test "a summary has the same waits as a run that prints its products" with scenarios {
  with_tool(() => {
    options = "--workers 12 --blocks 6 --rounds 5 --slow 20 --seed 1"
    command = "six vector huge {perfect_network} {options}"
    expect run_command(command)
      == CommandResult { stdout: expected("five_products") + expected("five_waits") }
    expect run_command("{command} --summary") == success("five_waits")
  })
}

test "a summary leaves out the products and nothing else, even if it gives up" (
  last_leaves: Side,
  seed: u16,
) with scenarios {
  third = if last_leaves <= 4 { " --leave 3={last_leaves}" } else { "" }
  command = "a x y --rounds 4 --workers 3 --seed {seed} --leave 1=1 --leave 2=2{third}"
  with_tool(() => {
    full = run_command(command)
    (_, some(rest)) = full.stdout.cut_text("3 workers") else panic("there's no table")
    expect full.exit_code == Int(last_leaves <= 4)
    expect run_command("{command} --summary") == CommandResult { ..full, stdout: "3 workers{rest}" }
  })
}

test "with no extra workers, the two schemes are the same run" with scenarios {
  with_tool(() => {
    stdout = run_command("a x --rounds 9 --workers 3 --blocks 3 --leave 2=4 --summary").stdout
    expect stdout.starts_with("3 workers, 3 blocks\n")
    expect stdout.ends_with("Duplication waited 1.00 times as long.\n")
  })
}

test "rows that end with a carriage return alone aren't run together" with scenarios {
  with_tool(() => {
    write_file("column", "3\r4\r")
    expect run_command("column x") == refusal("x: its height is 2, but the matrix's width is 1")
    expect run_command("a column").stdout.starts_with("Product 1\n11\n25\n39\n")
  })
}

test "measured speeds give the workers, the rounds and each piece's time" with scenarios {
  with_speeds("10000 90000 11000 80000\n7000 8000 9000 6000\n50000 12000 40000 13000\n", () => {
    write_file("five", "1 2\n3 -4\n5 6\n-7 8\n9 10\n")
    expect run_command("five vector huge --speeds speeds.txt {perfect_network}")
      == success("measured_products")
  })
}

test "a slow worker takes a multiple of its measured time" with scenarios {
  with_speeds("10000 11000 12000 13000 14100 15200\n", () => {
    options = "--summary --rounds 5 --slow 30 --slowdown 4 --seed 5"
    expect run_command("twelve vector --speeds speeds.txt {options} {perfect_network}")
      == success("measured_slowdown")
  })
}

test "a hundred blocks are recovered from extra pieces alone" with scenarios {
  var column = List.filled_by(200, row => "{row + 1}")
  column[6] = "-18446744073709551617"
  column[99] = "10000000000000000000000000000000000000007"
  column[150] = "0"
  with_speeds(List.filled_by(200, worker => "{11990 - 10 * worker}").join(" "), () => {
    write_file("column", column.join("\n"))
    write_file("factor", "-3\n")
    expect run_command("column factor --speeds speeds.txt {perfect_network}")
      == success("slowest_first")
  })
}

test "a long round on 2,000 workers ends with the quickest of them" with scenarios {
  set_time_limit(120s)
  with_speeds("{"1000000 ".repeat(1999)}999000\n", () => {
    write_file("column", "1\n2\n3\n4\n5\n6\n")
    write_file("two", "2\n")
    expect run_command("column two --speeds speeds.txt --blocks 1 {perfect_network}")
      == success("long_round")
  })
}

test "there may be fewer rounds than lines of speeds, but not fewer than inputs" with scenarios {
  with_speeds("100\n200\n\n300\n", () => {
    expect run_command("a x y --speeds speeds.txt").stdout.count("Round ") == 3
    expect run_command("a x y x y --speeds speeds.txt").stdout.count("Round ") == 4
    expect run_command("a x y --speeds speeds.txt --rounds 2").stdout.count("Round ") == 2
    expect run_command("a x y --speeds speeds.txt --rounds 1")
      == refusal("--rounds is less than the number of inputs")
  })
}

const example_speeds: [u8] = embed "../examples/speeds.txt"

test "a sweep tries every block count, and --summary changes nothing" with scenarios {
  with_speeds(example_speeds.utf8_lossy(), () => {
    for summary in ["", " --summary"] {
      expect run_command("twelve vector --speeds speeds.txt --sweep {perfect_network}{summary}")
        == success("sweep")
    }
  })
}

const readme: [u8] = embed "../README.md"
const example_matrix: [u8] = embed "../examples/matrix.txt"
const example_input: [u8] = embed "../examples/first.txt"

test "the sweep in README.md runs as shown" with scenarios {
  with_speeds(example_speeds.utf8_lossy(), () => {
    write_file("matrix.txt", example_matrix)
    write_file("first.txt", example_input)
    result = run_command("matrix.txt first.txt --speeds speeds.txt --sweep")
    expect result.exit_code == 0
    expect readme.utf8_lossy()
      .replace("\n    ", "\n")
      .contains("speeds.txt --sweep\n{result.stdout}")
  })
}

test "a sweep tries the given counts once each, in rising order" with scenarios {
  with_speeds("6000 6000 8000 12000 40000\n", () => {
    options = "--sweep --summary --blocks 4 --blocks 2 --blocks 5 --blocks 2"
    expect run_command("twelve vector --speeds speeds.txt {options} {perfect_network}")
      == success("sweep_tied")
  })
}

test "a sweep goes on past runs that give up, and fails if they all do" with scenarios {
  with_speeds("3000 4000 5000\n", () => {
    write_file("two", "1 2\n3 -4\n")
    options = "--sweep --rounds 2 --leave 1=1 --leave 2=2 --leave 3=2"
    expect run_command("two vector --speeds speeds.txt {options} {perfect_network}")
      == CommandResult {
        exit_code: 1,
        stdout: expected("sweep_giving_up"),
        stderr: "outrun: every combined run gave up: no worker replies\n",
      }
  })
}

test "only the combined runs decide a sweep's exit code" with scenarios {
  with_speeds("3000 4000 5000\n", () => {
    command = "a x --speeds speeds.txt --sweep --blocks 2 --loss 98"
    only_combined = run_command("{command} --seed 8")
    expect only_combined.stdout.ends_with("Best combined: 2 blocks\nBest duplicated: none\n")
    expect only_combined.exit_code == 0 and only_combined.stderr == ""

    only_duplicated = run_command("{command} --seed 26")
    expect only_duplicated.stdout.ends_with("Best combined: none\nBest duplicated: 2 blocks\n")
    expect only_duplicated.exit_code == 1 and only_duplicated.stderr.contains("gave up")

    one_is_enough = run_command("{command} --seed 26 --blocks 1")
    expect one_is_enough.stdout.contains("Best combined: 1 block\n")
    expect one_is_enough.exit_code == 0 and one_is_enough.stderr == ""
  })
}

// The figures that a sweep should show for one scheme of a three-round run, going by its summary.
fn sweep_figures(summary: Str, scheme: Scheme) -> List<Text> {
  figures = ["Round 1", "Round 2", "Round 3", "Total wait"].map(label => {
    table_row(summary.replace("gave up", "gave-up"), label)[Int(scheme)]
  })

  if figures.has("gave-up") { return List.filled(4, "gave up") }
  rising = figures[..3].sorted_by(figure => figure.to_float() else panic("not a wait"))
  [figures[3], rising[1], rising[2], rising[2]].map(figure => "{figure} ms")
}

test "on any network, each row of a sweep has the waits of its block count alone" (
  figures: [Side; 8],
  chances: [Percent; 3],
  leaver: Side,
  exempt: Side,
  seed: u16,
) with scenarios {
  [slow, repeat, late] = chances
  network = "--loss {each(0, 50, 97)} --repeat {repeat} --late {late} --seed {seed}"
  workers = "--leave {1 + leaver % 4}=2{if exempt <= 4 { " --exempt {exempt}" } else { "" }}"
  command = "a x y --speeds speeds.txt --rounds 3 --slow {slow} {workers} {network}"
  speeds = samples.filled(2, 4, figures.map(figure => figure * 9001))
  with_speeds(matrix_text.format(speeds), () => {
    lines =
      run_command("{command} --sweep").stdout.lines().map(line => line.words().list().join(" "))
    for blocks in 1..=3 {
      alone = run_command("{command} --blocks {blocks}").stdout
      expect lines[1 + 2 * blocks]
        == "{blocks} Combined {sweep_figures(alone, :combined).join(" ")}"
      expect lines[2 + 2 * blocks]
        == "{blocks} Duplicated {sweep_figures(alone, :duplicated).join(" ")}"
    }

    expect lines[9] == ""
  })
}

test "a reader that goes away ends the tool with 141" with scenarios {
  with_tool(() => {
    process = start_command("a x")
    process.close_output()
    expect process.wait_for_exit(1m) == 141
  })
}
