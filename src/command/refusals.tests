// Files and options that the command refuses, with exit code 2.
import server/scenarios { CommandResult, run_command, write_file }
import ../main { perfect_network, refusal, success, with_speeds, with_tool }

test "a file that can't be used is named" with scenarios {
  with_tool(() => {
    expect run_command("a missing") == refusal("missing: no such file or folder")
    expect run_command("bad x") == refusal("bad: line 1: entry 2 isn't a whole number")
    expect run_command("a empty") == refusal("empty: there are no numbers")
    write_file("uneven", "1 2\n3\n")
    expect run_command("uneven x") == refusal("uneven: line 2: the row's width is 1, not 2")
    write_file("gapped", "1 2\n\n3\n")
    expect run_command("gapped x") == refusal("gapped: line 3: the row's width is 1, not 2")
    expect run_command("a a") == refusal("a: its height is 3, but the matrix's width is 2")
  })
}

test "a file of speeds that can't be used is named" with scenarios {
  with_speeds("100 200\n100 0\n", () => {
    bad_figure = refusal("speeds.txt: round 2: worker 2's figure isn't from 1 to 1,000,000")
    expect run_command("a x --speeds speeds.txt") == bad_figure
    expect run_command("a x --speeds speeds.txt --rounds 1") == bad_figure
    expect run_command("a x --speeds missing") == refusal("missing: no such file or folder")
    expect run_command("a x --speeds bad") == refusal("bad: line 1: entry 2 isn't a whole number")
    expect run_command("a x --speeds empty") == refusal("empty: there are no numbers")
  })
}

test "too many workers or rounds are refused, before any file is read" with scenarios {
  with_tool(() => {
    for files in ["a missing", "a x"] {
      expect run_command("{files} --workers 100001")
        == refusal("--workers must be 1 to 100000 (see --help)")
      expect run_command("{files} --rounds 1000001 --summary")
        == refusal("--rounds must be 1 to 1000000 (see --help)")
    }
  })
}

test "options that don't fit together are refused" with scenarios {
  with_tool(() => {
    expect run_command("a x --workers 2 --blocks 3") == refusal("--blocks is more than --workers")
    expect run_command("a x --blocks 4")
      == refusal("--blocks is more than the matrix's height, which is 3")
    expect run_command("a x y --rounds 1") == refusal("--rounds is less than the number of inputs")
    expect run_command("a x --leave 13=1") == refusal("--leave: there's no worker 13")
    expect run_command("a x --leave 1=2") == refusal("--leave: there's no round 2")
    expect run_command("a x --loss 101") == refusal("--loss must be 0 to 100 (see --help)")
  })
}

test "options that don't fit the speeds are refused" with scenarios {
  with_speeds("100 200\n300 400\n", () => {
    command = "a x --speeds speeds.txt"
    for workers in [1, 3, 12] {
      expect run_command("{command} --workers {workers}")
        == refusal("--workers isn't the number of columns in --speeds, which is 2")
    }

    expect run_command("{command} --blocks 3") == refusal("--blocks is more than --workers")
    expect run_command("{command} --leave 3=1") == refusal("--leave: there's no worker 3")
    expect run_command("{command} --leave 2=3") == refusal("--leave: there's no round 3")
    expect run_command("{command} --leave 2=2").exit_code == 0
  })
}

test "options that don't fit a sweep are refused" with scenarios {
  with_speeds("1 2 3 4\n", () => {
    expect run_command("a x --sweep") == refusal("--sweep needs --speeds")
    for (options, message) in [
      ("--timeline", "--sweep can't be used with --timeline"),
      ("--blocks 5 --blocks 2", "--blocks is more than --workers"),
      ("--blocks 4 --blocks 2", "--blocks is more than the matrix's height, which is 3"),
      ("--blocks 0 --blocks 2", "--blocks must be 1 to 4294967295 (see --help)"),
      ("--blocks x --blocks 2", "--blocks has to be an integer (see --help)"),
    ] {
      expect run_command("a x --speeds speeds.txt --sweep {options}") == refusal(message)
    }
  })
}

test "without --sweep, only the last --blocks is looked at" with scenarios {
  with_tool(() => {
    for earlier in ["1", "3", "99", "0", "-1", "x"] {
      expect run_command("a x --blocks {earlier} --blocks 2") == run_command("a x --blocks 2")
    }

    expect run_command("a missing --blocks 0") == run_command("a x --blocks 0")
    expect run_command("a x --blocks 2 --blocks 0")
      == refusal("--blocks must be 1 to 4294967295 (see --help)")
  })
}

test "a run with overridden --blocks prints just what the last one gives" with scenarios {
  with_speeds("9000 2000 3000 4000\n", () => {
    write_file("left", "1 2\n3 -4\n5 6\n-7 8\n9 0\n2 -3\n")
    write_file("right", "3\n-2\n")
    blocks = "--blocks x --blocks 0 --blocks 99 --blocks 3"
    expect run_command("left right --speeds speeds.txt {blocks} {perfect_network}")
      == success("overridden_blocks")
  })
}

test "--blocks is read, and refused, in the same way as the other counts" with scenarios {
  with_tool(() => {
    // With three workers, the counts that are in range suit either option.
    command = "a x --workers 3 --summary"
    for value in ["+2", "02", "", "+", "2.0", "0x2", "1_0", "-0", "4294967296", "9".repeat(20)] {
      blocks = run_command("{command} --blocks={value}")
      exempt = run_command("{command} --exempt={value}")
      expect blocks == CommandResult { ..exempt, stderr: exempt.stderr.replace("exempt", "blocks") }
    }
  })
}

test "only a worker can be exempt" with scenarios {
  with_speeds("50000 10000 10000 10000\n", () => {
    expect run_command("a x --exempt 12").exit_code == 0
    for (options, message) in [
      ("--exempt 13", "--exempt: there's no worker 13"),
      ("--speeds speeds.txt --exempt 5", "--exempt: there's no worker 5"),
      ("--speeds speeds.txt --sweep --exempt 5", "--exempt: there's no worker 5"),
      ("--exempt 0", "--exempt must be 1 to 4294967295 (see --help)"),
      ("--exempt -1", "--exempt must be 1 to 4294967295 (see --help)"),
      ("--exempt x", "--exempt has to be an integer (see --help)"),
    ] {
      expect run_command("a x {options} --exempt 1") == refusal(message)
    }
  })
}

test "of several mistakes, it's always the same one that's reported" with scenarios {
  with_tool(() => {
    for (command, message) in [
      ("a x --blocks 0 --loss 101", "--loss must be 0 to 100 (see --help)"),
      ("a x --blocks 0 --sweep", "--sweep needs --speeds"),
      ("a x --blocks 0 --speeds missing", "--blocks must be 1 to 4294967295 (see --help)"),
      ("a missing --blocks 99", "missing: no such file or folder"),
      ("a x --blocks 99 --leave 13=1 --exempt 13", "--blocks is more than --workers"),
      ("a x --leave 13=1 --exempt 13", "--leave: there's no worker 13"),
    ] {
      expect run_command(command) == refusal(message)
    }
  })
}
