// Runs that take their workers' speeds from a file.
import server/scenarios { run_command, write_file }
import ../main { perfect_network, refusal, success, with_speeds }

test "measured speeds give the workers, the rounds and each piece's time" with scenarios {
  with_speeds("10000 90000 11000 80000\n7000 8000 9000 6000\n50000 12000 40000 13000\n", () => {
    write_file("five", "1 2\n3 -4\n5 6\n-7 8\n9 10\n")
    expect run_command("five vector huge --speeds speeds.txt {perfect_network}")
      == success("measured_products")
  })
}

test "there may be fewer rounds than lines of speeds, but not fewer than inputs" with scenarios {
  with_speeds("100\n200\n\n300\n", () => {
    expect run_command("a x y --speeds speeds.txt").stdout.count("Round ") == 3
    expect run_command("a x y x y --speeds speeds.txt").stdout.count("Round ") == 4
    expect run_command("a x y --speeds speeds.txt --rounds 2").stdout.count("Round ") == 2
    expect run_command("a x y --speeds speeds.txt --rounds 1")
      == refusal("--rounds is less than the number of inputs")
  })
}

test "a slow worker takes a multiple of its measured time" with scenarios {
  with_speeds("10000 11000 12000 13000 14100 15200\n", () => {
    options = "--summary --rounds 5 --slow 30 --slowdown 4 --seed 5"
    expect run_command("twelve vector --speeds speeds.txt {options} {perfect_network}")
      == success("measured_slowdown")
  })
}

test "a long round on 2,000 workers ends with the quickest of them" with scenarios {
  set_time_limit(120s)
  with_speeds("{"1000000 ".repeat(1999)}999000\n", () => {
    write_file("column", "1\n2\n3\n4\n5\n6\n")
    write_file("two", "2\n")
    expect run_command("column two --speeds speeds.txt --blocks 1 {perfect_network}")
      == success("long_round")
  })
}
