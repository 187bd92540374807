// The table that compares the two schemes, with the products or without.
import server/scenarios { CommandResult, run_command }
import ../main { expected, perfect_network, success, table_row, with_tool }
import ../conditions { Conditions, Departure, Departures }
import ../samples { Side, calm }
import ../scheme { Scheme }
import ../timing_model

fn printed_ms(time: Duration) -> Text { (time.float_seconds() * 1000.0).to_fixed(1) }

test "on a perfect network, it prints the model's waits for both schemes" (seed: u16)
    with scenarios {
  options = "--rounds 3 --workers 5 --slow 40 --slowdown 3 --leave 1=2 --leave 4=3 --seed {seed}"
  conditions = Conditions {
    ..calm(seed),
    slow: 40,
    slowdown: 3,
    departures: Departures([Departure { worker: 0, round: 1 }, Departure { worker: 3, round: 2 }]),
  }

  both =
    [Scheme.combined, :duplicated].map(scheme => timing_model.waits(scheme, 5, 3, 3, conditions))
  with_tool(() => {
    stdout = run_command("a x {options} {perfect_network}").stdout
    for round in 0..3 {
      expect table_row(stdout, "Round {round + 1}") == both.map(waits => printed_ms(waits[round]))
    }

    expect table_row(stdout, "Total wait")
      == both.map(waits => printed_ms(waits[0] + waits[1] + waits[2]))
  })
}

test "with no extra workers, the two schemes are the same run" with scenarios {
  with_tool(() => {
    stdout = run_command("a x --rounds 9 --workers 3 --blocks 3 --leave 2=4 --summary").stdout
    expect stdout.starts_with("3 workers, 3 blocks\n")
    expect stdout.ends_with("Duplication waited 1.00 times as long.\n")
  })
}

test "the table's counts are those of the timeline" (workers: Side, seed: u16) with scenarios {
  with_tool(() => {
    faults = "--loss 60 --repeat 30 --late 30"
    stdout =
      run_command("a x --rounds 5 --workers {workers} --seed {seed} {faults} --timeline").stdout
    for (label, words) in [
      ("New answers", ": new\n"),
      ("Repeated answers", ": repeated\n"),
      ("Redundant answers", ": redundant\n"),
      ("Answers from earlier rounds", ": stale\n"),
      ("Departures suspected", " seems to have left\n"),
      ("Replacements placed", " goes to worker "),
    ] {
      expect table_row(stdout, label)[0] == "{stdout.count(words)}"
    }
  })
}

test "a summary has the same waits as a run that prints its products" with scenarios {
  with_tool(() => {
    options = "--workers 12 --blocks 6 --rounds 5 --slow 20 --seed 1"
    command = "six vector huge {perfect_network} {options}"
    expect run_command(command)
      == CommandResult { stdout: expected("five_products") + expected("five_waits") }
    expect run_command("{command} --summary") == success("five_waits")
  })
}

test "a summary leaves out the products and nothing else, even if it gives up" (
  last_leaves: Side,
  seed: u16,
) with scenarios {
  third = if last_leaves <= 4 { " --leave 3={last_leaves}" } else { "" }
  command = "a x y --rounds 4 --workers 3 --seed {seed} --leave 1=1 --leave 2=2{third}"
  with_tool(() => {
    full = run_command(command)
    (_, some(rest)) = full.stdout.cut_text("3 workers") else panic("there's no table")
    expect full.exit_code == Int(last_leaves <= 4)
    expect run_command("{command} --summary") == CommandResult { ..full, stdout: "3 workers{rest}" }
  })
}
