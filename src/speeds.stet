// How fast real machines were measured to be, round by round.
import ./matrix { Matrix }

// How long one row times one column takes.
pub type Microseconds = Int where 1 <= it <= 1_000_000

// There's a line for each round, with a figure for each worker.
pub type Speeds { pub readonly workers: Size, pub readonly lines: List<List<Microseconds>> }
  claim not @lines.is_empty() and every line in @lines { line.size == @workers }

pub data BadFigure { round: Size, worker: Size }

pub BadFigure is Shown {
  fn text(self) -> LogLine {
    "round {@round + 1}: worker {@worker + 1}'s figure isn't from 1 to 1,000,000"
  }
}

pub fn Speeds.new(figures: Matrix) -> Speeds {
  require figures.height() > 0
  claim if succeeds {
    figures.has_shape(result.lines.size, result.workers) and every round, line in result.lines {
      every worker, figure in line { figure == figures.at(round, worker) }
    }
  }

  var lines = List<List<Microseconds>>()
  for round, row in figures.rows {
    var line = List<Microseconds>()
    for worker, number in row {
      :small(figure) = number else fail BadFigure { round, worker }
      line.push(Microseconds.of(figure) else fail BadFigure { round, worker })
    }

    lines.push(line)
  }

  Speeds { workers: figures.width, lines }
}

// After the last line, rounds start again at the first.
pub fn Speeds.figure(self, worker: Size, round: Size) -> Microseconds {
  require worker < @workers

  @lines[round % @lines.size][worker]
}
