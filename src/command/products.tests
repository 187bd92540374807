// The products that the command prints, and the answers that it gets them from.
import server/scenarios { run_command, start_command, write_file }
import ../main { leaving, perfect_network, refusal, success, table_row, with_speeds, with_tool }
import ../matrix_text
import ../samples { Cells, Side }

test "it prints each round's product, and then the waits" with scenarios {
  with_tool(() => {
    expect run_command("a x y --rounds 3 --workers 4 --leave 1=2 --leave 3=2") == success("run")
  })
}

test "what it prints is the textbook's product" (
  height: Side,
  depth: Side,
  workers: Side,
  cells: Cells,
  seed: u16,
) with scenarios {
  left = samples.filled(height, depth, cells)
  right = samples.filled(depth, 2, cells, start: 1)
  with_tool(() => {
    write_file("left", matrix_text.format(left))
    write_file("right", matrix_text.format(right))
    result = run_command("left right --workers {workers} --seed {seed} --slow 50 --loss 30")
    expect result.exit_code == 0
    expect result.stdout.starts_with(
      "Product 1\n{samples.plain_product(left, right)}\n{workers} worker"
    )
  })
}

test "rows that end with a carriage return alone aren't run together" with scenarios {
  with_tool(() => {
    write_file("column", "3\r4\r")
    expect run_command("column x") == refusal("x: its height is 2, but the matrix's width is 1")
    expect run_command("a column").stdout.starts_with("Product 1\n11\n25\n39\n")
  })
}

test "signs, leading zeros, tabs, blank lines and mixed line ends are all read" with scenarios {
  with_speeds("\n7000\t2000 03000\r\n", () => {
    write_file("left", "+007\t2\r\n\r\n  -0   -04 \r5 6")
    write_file("right", "3\r-2\r")
    expect run_command("left right --speeds speeds.txt {perfect_network}")
      == success("odd_spelling")
  })
}

test "extra pieces alone give a product of short numbers, and then one of long numbers"
    with scenarios {
  rows = List.filled_by(9, row => "{(row + 1) * (-1).pow(row)} {2_000_000_011 - row}\n")
  with_speeds(List.filled_by(18, worker => "{30_000 - 1000 * worker}").join(" "), () => {
    write_file("nine", rows.join(""))
    write_file("short", "3\n-2\n")
    write_file("long", "1{"0".repeat(119)}7\n-1\n")
    expect run_command("nine short long --speeds speeds.txt {perfect_network}")
      == success("short_and_long_numbers")
  })
}

test "a hundred blocks are recovered from extra pieces alone" with scenarios {
  var column = List.filled_by(200, row => "{row + 1}")
  column[6] = "-18446744073709551617"
  column[99] = "10000000000000000000000000000000000000007"
  column[150] = "0"
  with_speeds(List.filled_by(200, worker => "{11990 - 10 * worker}").join(" "), () => {
    write_file("column", column.join("\n"))
    write_file("factor", "-3\n")
    expect run_command("column factor --speeds speeds.txt {perfect_network}")
      == success("slowest_first")
  })
}

// A search of the command's weights found this: workers 39 and 59 weigh blocks 13 and 37 alike. So
// given the other 35 blocks, either's answer follows from the other's. Everyone else leaves.
test "a redundant combination is counted as one, and the round waits for more" with scenarios {
  departures = leaving([13, 37, 38] + List.filled_by(19, at => 40 + at))
  options = "--workers 59 --blocks 37 --slow 0 --delay 5ms --seed 2 --timeline"
  left = samples.filled(40, 2, [3, -1, 4, 1, -5, 9, 2])
  with_tool(() => {
    write_file("tall", matrix_text.format(left))
    result = run_command("tall y {perfect_network} {options} {departures}")
    expect result.exit_code == 0

    // It's the 37th piece to be answered, so merely counting them would end the round here.
    firsts = result.stdout.lines().filter(line => not line.ends_with(": repeated"))
    expect firsts[36] == "130.1 ms  worker 39 answers for piece 39 of round 1: redundant"
    expect result.stdout.contains(
      "Product 1\n{samples.plain_product(left, samples.of("10 0\n1 1"))}\n"
    )
    expect table_row(result.stdout, "New answers")[0] == "37"
    expect table_row(result.stdout, "Redundant answers")[0] == "1"
    expect result.stdout.contains(
      ": new\n{table_row(result.stdout, "Round 1")[0]} ms  round 1 is finished\n"
    )
  })
}

// Workers 39 and 59 again, but here everyone stays. They answer next after 35 of the blocks.
test "after a redundant combination, the next new answer ends the round" with scenarios {
  var speeds = List.filled(37, 1000) + List.filled(22, 20_000)
  for (worker, figure) in [(39, 2000), (59, 3000), (13, 4000), (37, 9000)] {
    speeds[worker - 1] = figure
  }

  with_speeds(speeds.map(figure => "{figure}").join(" "), () => {
    write_file("squares", List.filled_by(37, row => "{row * row - 40}\n").join(""))
    write_file("two", "2\n")
    expect run_command("squares two --speeds speeds.txt --blocks 37 {perfect_network}")
      == success("redundant_then_new")
  })
}

test "a reader that goes away ends the tool with 141" with scenarios {
  with_tool(() => {
    process = start_command("a x")
    process.close_output()
    expect process.wait_for_exit(1m) == 141
  })
}
