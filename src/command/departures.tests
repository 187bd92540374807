// Workers that leave, their stand-ins, and the work that those skip.
import server/scenarios { CommandResult, run_command, write_file }
import ../main { expected, leaving, perfect_network, success, with_speeds, with_tool }

test "the timeline shows a departure and its replacement" with scenarios {
  with_tool(() => {
    expect run_command("a x y --workers 3 --leave 1=2 --leave 3=2 --repeat 40 --timeline --summary")
      == success("timeline")
  })
}

test "a stand-in works at its own speed, and a long piece isn't a departure" with scenarios {
  with_speeds("9000 4000 1000000\n9100 6000 20000\n", () => {
    write_file("wide", "1 1 1 1 1 1 1 1 1 1\n2 2 2 2 2 2 2 2 2 2\n")
    options = "--workers 3 --summary --blocks 3 --rounds 4 --leave 1=2"
    expect run_command("twelve wide vector --speeds speeds.txt {options} {perfect_network}")
      == success("measured_stand_in")
  })
}

test "one worker that's left with every piece takes as long under either scheme" with scenarios {
  with_tool(() => {
    options = "--workers 4 --rounds 200 --slow 0 --summary {leaving([1, 2, 4])}"
    result = run_command("six vector {perfect_network} {options}")
    expect result.stdout.lines().last() == "Duplication waited 1.00 times as long."
  })
}

test "a worker multiplies just one of its copies of a block" with scenarios {
  with_tool(() => {
    command = "six vector {perfect_network} --rounds 3 --slow 0 --seed 1"
    expect run_command("{command} --workers 4 --blocks 2 {leaving([1, 2, 4])}")
      == success("one_of_4_left")

    all_but_7 = leaving([1, 2, 3, 4, 5, 6, 8, 9, 10, 11, 12])
    expect run_command("{command} --workers 12 --blocks 6 --summary {all_but_7}")
      == success("one_of_12_left")
  })
}

test "a worker skips a block that another has answered" with scenarios {
  with_tool(() => {
    command = "six vector {perfect_network} --blocks 6 --rounds 3 --summary"
    for (options, name) in [
      ("--workers 9 --slow 20 --seed 2 {leaving([1, 2, 3, 4, 5, 8, 9])}", "two_of_9_left"),
      ("--workers 10 --slow 0 --seed 3 {leaving([2, 3, 4, 5, 6, 10])}", "four_of_10_left"),
      ("--workers 8 --slow 20 --seed 6 --repeat 100 {leaving([1, 2, 4, 5, 8])}", "three_of_8_left"),
    ] {
      expect run_command("{command} {options}") == success(name)
    }
  })
}

test "two workers can stand in for 78, with dozens of pieces each" with scenarios {
  var speeds = List.filled(80, "5000")
  speeds[6] = "3100"
  speeds[69] = "4300"
  others = List.filled_by(80, at => at + 1).filter(worker => worker != 7 and worker != 70)
  with_speeds(speeds.join(" "), () => {
    write_file("fifty", List.filled_by(50, row => "{row + 1} {7 - row}\n").join(""))
    options = "--summary --blocks 50 --rounds 2 {leaving(others)}"
    expect run_command("fifty vector --speeds speeds.txt {perfect_network} {options}")
      == success("two_of_80_left")
  })
}

test "a worker that's told to leave twice goes the first time" with scenarios {
  with_tool(() => {
    command = "a x --rounds 3 --workers 1"
    for twice in ["--leave 1=2 --leave 1=3", "--leave 1=3 --leave 1=2"] {
      expect run_command("{command} {twice}") == run_command("{command} --leave 1=2")
    }
  })
}

test "if everyone leaves, it prints the products that it has, and fails" with scenarios {
  with_tool(() => {
    expect run_command("a x y --workers 1 --leave 1=2") == CommandResult {
      exit_code: 1,
      stdout: expected("giving_up"),
      stderr: "outrun: gave up in round 2: no worker replies\n",
    }
  })
}

test "every round after the last worker has left is shown as given up" with scenarios {
  with_speeds("5000\n", () => {
    write_file("left", "1 2\n3 -4\n")
    write_file("right", "3\n-2\n")
    options = "--speeds speeds.txt --rounds 3 --leave 1=2 --leave 1=3"
    expect run_command("left right {options} {perfect_network}") == CommandResult {
      exit_code: 1,
      stdout: expected("leaving_twice"),
      stderr: "outrun: gave up in round 2: no worker replies\n",
    }
  })
}
