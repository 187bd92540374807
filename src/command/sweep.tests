// Runs that try several block counts.
import server/scenarios { CommandResult, run_command, write_file }
import ../main { expected, perfect_network, success, table_row, with_speeds }
import ../matrix_text
import ../network { Percent }
import ../samples { Side }
import ../scheme { Scheme }

const example_speeds: [u8] = embed "../../examples/speeds.txt"

test "a sweep tries every block count, and --summary changes nothing" with scenarios {
  with_speeds(example_speeds.utf8_lossy(), () => {
    for summary in ["", " --summary"] {
      expect run_command("twelve vector --speeds speeds.txt --sweep {perfect_network}{summary}")
        == success("sweep")
    }
  })
}

test "a sweep tries the given counts once each, in rising order" with scenarios {
  with_speeds("6000 6000 8000 12000 40000\n", () => {
    options = "--sweep --summary --blocks 4 --blocks 2 --blocks 5 --blocks 2"
    expect run_command("twelve vector --speeds speeds.txt {options} {perfect_network}")
      == success("sweep_tied")
  })
}

test "a sweep goes on past runs that give up, and fails if they all do" with scenarios {
  with_speeds("3000 4000 5000\n", () => {
    write_file("two", "1 2\n3 -4\n")
    options = "--sweep --rounds 2 --leave 1=1 --leave 2=2 --leave 3=2"
    expect run_command("two vector --speeds speeds.txt {options} {perfect_network}")
      == CommandResult {
        exit_code: 1,
        stdout: expected("sweep_giving_up"),
        stderr: "outrun: every combined run gave up: no worker replies\n",
      }
  })
}

test "only the combined runs decide a sweep's exit code" with scenarios {
  with_speeds("3000 4000 5000\n", () => {
    command = "a x --speeds speeds.txt --sweep --blocks 2 --loss 98"
    only_combined = run_command("{command} --seed 8")
    expect only_combined.stdout.ends_with("Best combined: 2 blocks\nBest duplicated: none\n")
    expect only_combined.exit_code == 0 and only_combined.stderr == ""

    only_duplicated = run_command("{command} --seed 26")
    expect only_duplicated.stdout.ends_with("Best combined: none\nBest duplicated: 2 blocks\n")
    expect only_duplicated.exit_code == 1 and only_duplicated.stderr.contains("gave up")

    one_is_enough = run_command("{command} --seed 26 --blocks 1")
    expect one_is_enough.stdout.contains("Best combined: 1 block\n")
    expect one_is_enough.exit_code == 0 and one_is_enough.stderr == ""
  })
}

// The figures that a sweep should show for one scheme of a three-round run, going by its summary.
fn sweep_figures(summary: Str, scheme: Scheme) -> List<Text> {
  figures = ["Round 1", "Round 2", "Round 3", "Total wait"].map(label => {
    table_row(summary.replace("gave up", "gave-up"), label)[Int(scheme)]
  })

  if figures.has("gave-up") { return List.filled(4, "gave up") }
  rising = figures[..3].sorted_by(figure => figure.to_float() else panic("not a wait"))
  [figures[3], rising[1], rising[2], rising[2]].map(figure => "{figure} ms")
}

test "on any network, each row of a sweep has the waits of its block count alone" (
  figures: [Side; 8],
  chances: [Percent; 3],
  leaver: Side,
  exempt: Side,
  seed: u16,
) with scenarios {
  [slow, repeat, late] = chances
  network = "--loss {each(0, 50, 97)} --repeat {repeat} --late {late} --seed {seed}"
  workers = "--leave {1 + leaver % 4}=2{if exempt <= 4 { " --exempt {exempt}" } else { "" }}"
  command = "a x y --speeds speeds.txt --rounds 3 --slow {slow} {workers} {network}"
  speeds = samples.filled(2, 4, figures.map(figure => figure * 9001))
  with_speeds(matrix_text.format(speeds), () => {
    lines =
      run_command("{command} --sweep").stdout.lines().map(line => line.words().list().join(" "))
    for blocks in 1..=3 {
      alone = run_command("{command} --blocks {blocks}").stdout
      expect lines[1 + 2 * blocks]
        == "{blocks} Combined {sweep_figures(alone, :combined).join(" ")}"
      expect lines[2 + 2 * blocks]
        == "{blocks} Duplicated {sweep_figures(alone, :duplicated).join(" ")}"
    }

    expect lines[9] == ""
  })
}
