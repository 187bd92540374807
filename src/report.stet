// What the command prints. People count rounds, workers and pieces from 1, and the code from 0.
import unicode
import ./comparison { Comparison, Plan }
import ./coordinator { Note }
import ./matrix_text
import ./scheme { Scheme }
import ./simulation { Outcome }
import ./sweep { FinishedRun, Trial }
import ./wait_stats { total }

pub fn products(outcome: Outcome) -> Text {
  var text = ""
  for round, product in outcome.products.kept {
    text.add("Product {round + 1}\n{matrix_text.format(product)}\n")
  }

  text
}

// What the coordinator saw and did, a line at a time.
pub fn timeline(outcome: Outcome) -> Text {
  var rows = List<List<Text>>()
  for entry in outcome.log { rows.push([milliseconds(entry.time), describe(entry.note)]) }
  "{unicode.format_table(rows, [:right])}\n"
}

fn describe(note: Note) -> Text {
  match note {
    :judged(worker, round, piece, verdict) => {
      "worker {worker + 1} answers for piece {piece + 1} of round {round + 1}: {verdict}"
    }
    :departed(worker) => "worker {worker + 1} seems to have left"
    :returned(worker) => "worker {worker + 1} is back"
    :placed(piece, worker) => "piece {piece + 1} goes to worker {worker + 1}"
    :finished(round) => "round {round + 1} is finished"
  }
}

table Tally  | label: Str {
  new        | "New answers"
  repeated   | "Repeated answers"
  redundant  | "Redundant answers"
  stale      | "Answers from earlier rounds"
  departures | "Departures suspected"
  placements | "Replacements placed"
}

table tally_for(note: Note) -> Tally? {
  :judged(_, _, _, :new)       => :new
  :judged(_, _, _, :repeated)  => :repeated
  :judged(_, _, _, :redundant) => :redundant
  :judged(_, _, _, :stale)     => :stale
  :departed(_)                 => :departures
  :placed(_, _)                => :placements
  :returned(_) or :finished(_) => none
}

pub fn summary(plan: Plan, blocks: Size, comparison: Comparison) -> Text {
  rounds = plan.inputs.size
  combined = comparison.combined.waits()
  duplicated = comparison.duplicated.waits()

  var rows: List<List<Text>> = [["", "Combined", "Duplicated"]]
  for round in 0..rounds {
    rows.push([
      "Round {round + 1}",
      wait_text(combined.get(round)),
      wait_text(duplicated.get(round)),
    ])
  }

  rows.push([
    "Total wait",
    wait_text(total(combined, rounds)),
    wait_text(total(duplicated, rounds)),
  ])
  rows.push([])
  for tally in Tally.all {
    rows.push([
      tally.label,
      "{count(comparison.combined, tally)}",
      "{count(comparison.duplicated, tally)}",
    ])
  }

  var text =
    "{plan.workers.with_noun("worker", "workers")}, {blocks.with_noun("block", "blocks")}\n\n"
  text.add(unicode.format_table(rows, [:left, :right, :right]))
  if total(combined, rounds) is some(ours) and total(duplicated, rounds) is some(theirs) {
    text.add("\nDuplication waited {ratio(theirs, ours)} times as long.\n")
  }

  text
}

pub fn sweep_table(plan: Plan, trials: [Trial]) -> Text {
  var rows: List<List<Text>> = [["Blocks", "Scheme", "Total wait", "Median", "95th", "Worst"]]
  for trial in trials {
    for scheme in Scheme.all {
      stats = trial.stats(scheme)
      rows.push([
        "{trial.blocks}",
        label(scheme),
        wait_text(stats?.total),
        wait_text(stats?.median),
        wait_text(stats?.ninety_fifth),
        wait_text(stats?.worst),
      ])
    }
  }

  rounds = plan.inputs.size
  var text =
    "{plan.workers.with_noun("worker", "workers")}, {rounds.with_noun("round", "rounds")}\n\n"
  text.add(unicode.format_table(rows, [:right, :left, :right, :right, :right, :right]))

  combined = sweep.best(trials, :combined)
  duplicated = sweep.best(trials, :duplicated)
  text.add("\nBest combined: {best_text(combined)}\nBest duplicated: {best_text(duplicated)}\n")
  if combined?.total is some(ours) and duplicated?.total is some(theirs) {
    text.add("With each at its best, duplication waited {ratio(theirs, ours)} times as long.\n")
  }

  text
}

table label(scheme: Scheme) -> Str {
  :combined   => "Combined"
  :duplicated => "Duplicated"
}

fn best_text(best: FinishedRun?) -> Text {
  if best is some(run) { run.blocks.with_noun("block", "blocks") } else { "none" }
}

fn ratio(theirs: Duration, ours: Duration) -> Text {
  (theirs.float_seconds() / ours.float_seconds()).to_fixed(2)
}

fn count(outcome: Outcome, tally: Tally) -> Int {
  outcome.log.count(entry => tally_for(entry.note) == tally)
}

fn wait_text(wait: Duration?) -> Text {
  if wait is some(time) { milliseconds(time) } else { "gave up" }
}

fn milliseconds(time: Duration) -> Text { "{(time.float_seconds() * 1000.0).to_fixed(1)} ms" }
