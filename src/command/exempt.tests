// Workers that --exempt keeps from standing in.
import server/scenarios { run_command, write_file }
import ../main { perfect_network, success, table_row, with_speeds, with_tool }
import ../network { Percent }
import ../samples { Side }

test "a slow machine that's exempt isn't given a leaver's piece" with scenarios {
  with_speeds("50000 10000 10000 10000\n", () => {
    options = "--summary --blocks 3 --rounds 6 --leave 4=1 --exempt 1"
    expect run_command("six vector --speeds speeds.txt {perfect_network} {options}")
      == success("exempt_slowest")
  })
}

test "--exempt works without measured speeds" with scenarios {
  with_tool(() => {
    options = "--workers 6 --blocks 4 --rounds 4 --slow 20 --seed 3 --summary --exempt 1"
    command = "six vector {perfect_network} {options}"
    expect run_command("{command} --leave 3=2 --leave 6=2 --leave 5=3")
      == success("exempt_unmeasured")
    expect run_command("{command} --exempt 4") == success("exempt_unneeded")
  })
}

test "a worker that has a copy stands in before one that's exempt" with scenarios {
  with_speeds("100000 10000 20000\n", () => {
    options = "--summary --blocks 2 --rounds 3 --repeat 100 --leave 3=1 --exempt 2"
    expect run_command("six vector --speeds speeds.txt {perfect_network} {options}")
      == success("exempt_despite_copy")
  })
}

test "an exempt worker may leave, and so may its stand-in" with scenarios {
  with_speeds("50000 10000 12000 14000\n", () => {
    options = "--summary --blocks 4 --rounds 4 --leave 2=2 --leave 3=3 --exempt 1 --exempt 2"
    expect run_command("six vector --speeds speeds.txt {perfect_network} {options}")
      == success("exempt_leaver")
  })
}

test "a worker is exempt under both schemes, at every block count of a sweep" with scenarios {
  with_speeds("90000 20000 25000 30000 22000\n95000 24000 21000 26000 28000\n", () => {
    options = "--sweep --rounds 20 --leave 4=2 --leave 5=2 --exempt 1"
    expect run_command("six vector --speeds speeds.txt {perfect_network} {options}")
      == success("exempt_sweep")
  })
}

test "neither the order of --exempt nor naming a worker twice matters" with scenarios {
  with_speeds("90000 20000 25000 30000 22000\n", () => {
    write_file("left", "1 2\n3 -4\n5 6\n-7 8\n9 0\n2 -3\n")
    write_file("first", "3\n-2\n")
    write_file("second", "1 0\n4 5\n")
    options = "--speeds speeds.txt --blocks 5 --rounds 3 --leave 4=1 --leave 5=2"
    for exempt in ["--exempt 2 --exempt 1 --exempt 2", "--exempt 1 --exempt 2"] {
      expect run_command("left first second {perfect_network} {options} {exempt}")
        == success("exempt_twice")
    }
  })
}

test "exempting everyone is the same as exempting nobody" (seed: u16) with scenarios {
  with_tool(() => {
    command = "a x y --workers 3 --leave 1=2 --loss 70 --seed {seed} --timeline"
    expect run_command("{command} --exempt 1 --exempt 2 --exempt 3") == run_command(command)
  })
}

test "if nobody is taken to have left, --exempt changes nothing that's printed" (
  exempt: [Side; 3],
  chances: [Percent; 3],
  seed: u16,
) with scenarios {
  [slow, repeat, late] = chances
  network = "--loss {each(0, 20)} --repeat {repeat} --late {each(0, late)} --seed {seed}"
  with_tool(() => {
    command = "a x y --workers 7 --slow {slow} {network} --timeline"
    without = run_command(command)
    if table_row(without.stdout, "Departures suspected") == ["0", "0"] {
      expect run_command(command + exempt.map(worker => " --exempt {worker}").join("")) == without
    }
  })
}

test "the timeline shows an exempt worker standing in once nobody else remains" with scenarios {
  with_tool(() => {
    options = "--workers 3 --blocks 3 --rounds 2 --leave 3=1 --leave 2=2 --exempt 1 --timeline"
    result = run_command("six vector {perfect_network} {options}")
    expect result.exit_code == 0
    expect result.stdout.contains("Product 2\n-3\n11\n-7\n-23\n-11\n11\n")
    expect result.stdout.lines().filter_map(line => line.cut_text(" ms  piece ").1)
      == ["3 goes to worker 2", "2 goes to worker 1", "3 goes to worker 1"]
  })
}

// Of three workers, the first is slow and exempt, and the last leaves at once.
const three_speeds = "90000 20000 25000\n"
const three_workers = "--speeds speeds.txt --blocks 3 --leave 3=1 --exempt 1 --summary"

test "after a brief silence, an exempt worker stands in only until the round ends" with scenarios {
  with_speeds(three_speeds, () => {
    expect run_command("six y {three_workers} --rounds 20 --late 100 --seed 6")
      == success("exempt_relieved")
  })
}

test "the stand-in that relieves an exempt worker is listed like any other" with scenarios {
  with_speeds(three_speeds, () => {
    expect run_command("six y {three_workers} --rounds 2 --late 100 --seed 6 --timeline")
      == success("exempt_relieved_timeline")
  })
}

test "an exempt worker leaves a piece to a stand-in that got it later" with scenarios {
  with_speeds(three_speeds, () => {
    expect run_command("six y {three_workers} --rounds 2 --loss 60 --seed 378 --timeline")
      == success("exempt_had_it_first")
  })
}

test "an exempt worker that's left alone keeps its pieces from round to round" with scenarios {
  with_speeds(three_speeds, () => {
    expect run_command("six y {three_workers} --rounds 4 --leave 2=2 {perfect_network}")
      == success("exempt_alone")
  })
}
