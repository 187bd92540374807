// The command: it reads the options and the matrices, runs the comparison and prints it.
import cli
import io
import system
import ./comparison { Plan }
import ./conditions { Conditions, Departure, Departures, Slowdown }
import ./matrix { Matrix }
import ./matrix_text
import ./network { Delay, Faults, Percent }
import ./report
import ./speeds { Speeds }
import ./sweep

// These are the defaults without --speeds.
const usual_workers = 12
const usual_slow = 20

const max_count = 0xffff_ffff

type Count = Int where 1 <= it <= max_count
type WorkerCount = Int where 1 <= it <= 100_000
type RoundCount = Int where 1 <= it <= 1_000_000
type Inputs = List<cli.File> where it.size > 0

// Multiplies MATRIX by each INPUT on simulated workers, and compares the wait with duplication.
data Options {
  matrix: cli.File,
  inputs: Inputs,
  // measured microseconds for a row times a column (1 to 1000000): a column for each worker, and a
  // line for each round
  speeds: cli.File?,
  // try both schemes at every block count, and print only their waits and which is best; it needs
  // --speeds, and can't have --timeline
  sweep: Bool,
  workers: WorkerCount?,  // how many workers there are (12 by default, or the columns of --speeds)
  // how many blocks to cut MATRIX into, if not half of --workers; --sweep tries each that's given,
  // and otherwise the last wins
  blocks: List<Text>,
  // go round the inputs until this many products are done (by default, the number of inputs or of
  // lines in --speeds, whichever is more)
  rounds: RoundCount?,
  leave: List<(Count, Count)>,  // a worker leaves as a round begins
  // don't give this worker the piece of one that has left, unless only exempt workers seem to
  // remain
  exempt: List<Count>,
  // the chance that a worker is slow for a round (20 by default, or 0 with --speeds)
  slow: Percent?,
  slowdown: Slowdown = 10,  // how many times as long a slow worker takes
  delay: Delay = 5ms,       // a message's usual travel time
  loss: Percent = 5,        // the chance that a message is lost
  repeat: Percent = 5,      // the chance that a message arrives twice
  late: Percent = 5,        // the chance that a message is up to 500ms late
  seed: Int = 1,            // the same seed gives the same run
  summary: Bool,            // leave out the products
  timeline: Bool,           // first list what the coordinator saw and did, with combined pieces
}

Options is cli.Cli {
  matrix as "MATRIX",
  inputs as "INPUT",
  speeds as "--speeds FILE",
  blocks as "--blocks N",
  leave as "--leave WORKER=ROUND",
  exempt as "--exempt WORKER",
  slow as "--slow PERCENT",
  loss as "--loss PERCENT",
  repeat as "--repeat PERCENT",
  late as "--late PERCENT"
}

type BadInput { message: Text }
type GaveUp = in_round(Int) | at_every_block_count

fn refuse(message: Str) -> never { fail BadInput { message } }

fn read_matrix(file: cli.File) -> Matrix {
  text = io.read_text(file.path()) catch e { refuse("{e.unquoted()}") }
  matrix_text.parse(text) catch e { refuse("{file.text()}: {e}") }
}

fn read_input(file: cli.File, width: Size) -> Matrix {
  input = read_matrix(file)
  if input.height() != width {
    refuse("{file.text()}: its height is {input.height()}, but the matrix's width is {width}")
  }

  input
}

fn read_speeds(file: cli.File) -> Speeds {
  figures = read_matrix(file)
  Speeds(figures) catch e { refuse("{file.text()}: {e}") }
}

fn Options.worker_count(self, speeds: Frozen<Speeds>?) -> Size {
  columns = speeds?.workers else return @workers else usual_workers
  if @workers is some(workers) and workers != columns {
    refuse("--workers isn't the number of columns in --speeds, which is {columns}")
  }

  columns
}

fn Options.round_count(self, speeds: Frozen<Speeds>?) -> Size {
  rounds = Size(@rounds else return max(@inputs.size, speeds?.lines.size else 0))
  if rounds < @inputs.size { refuse("--rounds is less than the number of inputs") }
  rounds
}

// As with any other option, a --blocks that a later one overrides needn't be valid. But cli would
// check every item of a list, so the uses come as text, and only those that count are parsed.
fn Options.given_blocks(self) -> List<Size> {
  texts = if @sweep { @blocks[..] } else { @blocks.last_items(1) }
  texts.map(text => Size(parse_blocks(text)))
}

// The messages are those that cli gives for any other Count.
fn parse_blocks(text: Str) -> Count {
  number = text.parse_int() catch e {
    problem = if e is :malformed { "has to be an integer" } else { "is out of range" }
    refuse("--blocks {problem} (see --help)")
  }

  Count.of(number) else refuse("--blocks must be 1 to {max_count} (see --help)")
}

fn check_blocks(blocks: Size, workers: Size, height: Size) {
  if blocks > workers { refuse("--blocks is more than --workers") }
  if blocks > height {
    refuse("--blocks is more than the matrix's height, which is {height}")
  }
}

fn Options.conditions(self, workers: Size, rounds: Size, speeds: Frozen<Speeds>?) -> Conditions {
  departures = Departures(@leave.map(((worker, round)) => {
    if worker > workers { refuse("--leave: there's no worker {worker}") }
    if round > rounds { refuse("--leave: there's no round {round}") }
    Departure { worker: worker - 1, round: round - 1 }
  }))

  exempt = Set.of(@exempt.map(worker => {
    if worker > workers { refuse("--exempt: there's no worker {worker}") }
    Size(worker - 1)
  }))

  faults = Faults { delay: @delay, loss: @loss, repeat: @repeat, late: @late }
  slow: Percent = @slow else if speeds is none { usual_slow } else { 0 }
  Conditions { seed: @seed, faults, slow, slowdown: @slowdown, departures, speeds, exempt }
}

// It has to leave room for `most_blocks`, the largest --blocks, if any was given.
fn read_plan(options: Options, most_blocks: Size?) -> Plan {
  speeds = options.speeds.map(file => Frozen.of(read_speeds(file)))
  workers = options.worker_count(speeds)
  rounds = options.round_count(speeds)
  matrix = Frozen.of(read_matrix(options.matrix))
  inputs = options.inputs.map(file => Frozen.of(read_input(file, matrix.width)))
  if most_blocks is some(blocks) { check_blocks(blocks, workers, matrix.height()) }
  Plan {
    matrix,
    inputs: List.filled_by(rounds, round => inputs[round % inputs.size]),
    workers,
    conditions: options.conditions(workers, rounds, speeds),
    keeps_products: not options.summary and not options.sweep,
  }
}

// Each count that was given, once and in rising order, or else all that the plan has room for.
fn sweep_counts(plan: Plan, given: [Size]) -> List<Size> {
  if not given.is_empty() { return Set.of(given).keys().sorted() }
  List.filled_by(min(plan.workers, plan.matrix.height()), at => Size(at + 1))
}

fn usual_blocks(plan: Plan) -> Size { min(plan.workers.ceil_div(2), plan.matrix.height()) }

fn run(options: Options) {
  if options.sweep and options.speeds is none { refuse("--sweep needs --speeds") }
  if options.sweep and options.timeline { refuse("--sweep can't be used with --timeline") }
  given_blocks = options.given_blocks()
  plan = read_plan(options, given_blocks.max())
  if options.sweep {
    run_sweep(plan, sweep_counts(plan, given_blocks))
  } else {
    run_comparison(plan, given_blocks.last() else usual_blocks(plan), options)
  }
}

fn run_sweep(plan: Plan, block_counts: [Size]) {
  trials = sweep.run(plan, block_counts)
  io.with_stdout(add => add(report.sweep_table(plan, trials)))
  if sweep.best(trials, :combined) is none { fail GaveUp.at_every_block_count }
}

fn run_comparison(plan: Plan, blocks: Size, options: Options) {
  both = comparison.compare(plan, blocks)
  io.with_stdout(add => {
    if options.timeline { add(report.timeline(both.combined)) }
    if not options.summary { add(report.products(both.combined)) }
    add(report.summary(plan, blocks, both))
  })

  finished = both.combined.products.size
  if finished < plan.inputs.size { fail GaveUp.in_round(finished + 1) }
}

fn main() -> u8 {
  options = cli.read<Options>("outrun") catch e { return cli.report(e) }
  run(options) catch e {
    return match e {
      GaveUp(:in_round(round)) =>
        io.report(1, "outrun: gave up in round {round}: no worker replies")
      GaveUp(:at_every_block_count) =>
        io.report(1, "outrun: every combined run gave up: no worker replies")
      BadInput(bad) => io.report(2, "outrun: {system.unquoted_line(bad.message)}")
      io.Error(lost) => io.report(3, "outrun: the output is incomplete: {lost}")
    }
  }

  0
}
