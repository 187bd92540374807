// The command: it reads the options and the matrices, runs the comparison and prints it.
import cli
import io
import system
import ./comparison { Plan }
import ./conditions { Conditions, Departure, Slowdown }
import ./matrix { Matrix }
import ./matrix_text
import ./network { Delay, Faults, Percent }
import ./report

type Count = Int where 1 <= it <= 0xffff_ffff
type Inputs = List<cli.File> where it.size > 0

// Multiplies MATRIX by each INPUT on simulated workers, and compares the wait with duplication.
data Options {
  matrix: cli.File,
  inputs: Inputs,
  workers: Count = 12,          // how many workers there are
  blocks: Count?,               // how many blocks to cut MATRIX into, if not half of --workers
  rounds: Count?,               // go round the inputs until this many products are done
  leave: List<(Count, Count)>,  // a worker leaves as a round begins
  slow: Percent = 20,           // the chance that a worker is slow for a round
  slowdown: Slowdown = 10,      // how many times as long a slow worker takes
  delay: Delay = 5ms,           // a message's usual travel time
  loss: Percent = 5,            // the chance that a message is lost
  repeat: Percent = 5,          // the chance that a message arrives twice
  late: Percent = 5,            // the chance that a message is up to 500ms late
  seed: Int = 1,                // the same seed gives the same run
  summary: Bool,                // leave out the products
  timeline: Bool,               // first list what the coordinator saw and did, with combined pieces
}

Options is cli.Cli {
  matrix as "MATRIX",
  inputs as "INPUT",
  leave as "--leave WORKER=ROUND",
  slow as "--slow PERCENT",
  loss as "--loss PERCENT",
  repeat as "--repeat PERCENT",
  late as "--late PERCENT"
}

type BadInput { message: Text }
type GaveUp { round: Int }

fn refuse(message: Str) -> never { fail BadInput { message } }

fn read_matrix(file: cli.File) -> Matrix {
  text = io.read_text(file.path()) catch e { refuse("{e.unquoted()}") }
  matrix_text.parse(text) catch e { refuse("{file.text()}: {e}") }
}

fn read_input(file: cli.File, width: Size) -> Matrix {
  input = read_matrix(file)
  if input.height() != width {
    refuse("{file.text()}: its height is {input.height()}, but the matrix's width is {width}")
  }

  input
}

fn Options.round_count(self) -> Size {
  rounds = Size(@rounds else return @inputs.size)
  if rounds < @inputs.size { refuse("--rounds is less than the number of inputs") }
  rounds
}

fn Options.block_count(self, height: Size) -> Size {
  blocks = Size(@blocks else return min(@workers.ceil_div(2), height))
  if blocks > @workers { refuse("--blocks is more than --workers") }
  if blocks > height {
    refuse("--blocks is more than the matrix's height, which is {height}")
  }

  blocks
}

fn Options.conditions(self, rounds: Size) -> Conditions {
  departures = @leave.map(((worker, round)) => {
    if worker > @workers { refuse("--leave: there's no worker {worker}") }
    if round > rounds { refuse("--leave: there's no round {round}") }
    Departure { worker: worker - 1, round: round - 1 }
  })

  faults = Faults { delay: @delay, loss: @loss, repeat: @repeat, late: @late }
  Conditions { seed: @seed, faults, slow: @slow, slowdown: @slowdown, departures }
}

fn read_plan(options: Options) -> Plan {
  rounds = options.round_count()
  matrix = Frozen.of(read_matrix(options.matrix))
  inputs = options.inputs.map(file => Frozen.of(read_input(file, matrix.width)))
  Plan {
    matrix,
    inputs: List.filled_by(rounds, round => inputs[round % inputs.size]),
    workers: options.workers,
    blocks: options.block_count(matrix.height()),
    conditions: options.conditions(rounds),
    keeps_products: not options.summary,
  }
}

fn run(options: Options) {
  plan = read_plan(options)
  both = comparison.compare(plan)
  io.with_stdout(add => {
    if options.timeline { add(report.timeline(both.combined)) }
    if not options.summary { add(report.products(both.combined)) }
    add(report.summary(plan, both))
  })

  finished = both.combined.products.size
  if finished < plan.inputs.size { fail GaveUp { round: finished + 1 } }
}

fn main() -> u8 {
  options = cli.read<Options>("outrun") catch e { return cli.report(e) }
  run(options) catch e {
    return match e {
      GaveUp(gave_up) => io.report(1, "outrun: gave up in round {gave_up.round}: no worker replies")
      BadInput(bad) => io.report(2, "outrun: {system.unquoted_line(bad.message)}")
      io.Error(lost) => io.report(3, "outrun: the output is incomplete: {lost}")
    }
  }

  0
}
