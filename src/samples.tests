// What several modules' tests share: sample values, and a plain product and rank to compare with.
import big { Integer }
import ./conditions { Conditions, Departures }
import ./equation { Equation }
import ./job { Job }
import ./matrix { Matrix }
import ./matrix_text
import ./messages { Answer }
import ./network { Faults }
import ./number { Number }
import ./speeds { Speeds }

pub type Side = Int where 1 <= it <= 7
pub type Cells = List<Int> where it.size > 0

// Weights this small often make one equation a combination of others.
pub type Weight = Int where -2 <= it <= 2

pub fn of(text: Str) -> Matrix {
  matrix_text.parse(text) catch _ { panic("not a matrix") }
}

// Goes round `cells` as often as it takes, from `start`.
pub fn filled(height: Size, width: Size, cells: Cells, start: Size = 0) -> Matrix {
  rows = List.filled_by(height, row => {
    List.filled_by(width, column => Number(cells[(start + row * width + column) % cells.size]))
  })

  Matrix(width, rows)
}

pub fn numbers(weights: [Int]) -> List<Number> { weights.map(weight => Number(weight)) }

// The equation that these weights give. The rows of `matrix` are dealt to the blocks in turn, so if
// there's a row for each weight, each row is a block.
pub fn true_equation(weights: [Number], matrix: Matrix) -> Equation {
  rows = List.filled_by(
    matrix.height() / weights.size,
    row => matrix.weighted_sum(weights, row * weights.size),
  )

  Equation { weights, values: Matrix(matrix.width, rows) }
}

// The rows of a solution's blocks, one block after another.
pub fn rows_of(solution: List<Matrix>?) -> List<List<Number>>? {
  solution.map(blocks => blocks.flat_map(block => block.rows))
}

pub const no_faults = Faults { delay: 0s, loss: 0, repeat: 0, late: 0 }

// The network is perfect, and no worker is slow or leaves.
pub fn calm(seed: Int) -> Conditions {
  Conditions { seed, faults: no_faults, slow: 0, slowdown: 10, departures: Departures() }
}

pub fn speeds_of(lines: Size, workers: Size, figures: Cells) -> Frozen<Speeds> {
  Frozen.of(Speeds(filled(lines, workers, figures)) catch _ { panic("not speeds") })
}

// The workers whose bits are set.
pub fn workers_in(bits: Int, workers: Size) -> Set<Size> {
  Set.of(subset(List.filled_by(workers, worker => Size(worker)), bits))
}

// The textbook's three loops, which share no arithmetic with the program.
pub fn plain_product(left: Matrix, right: Matrix) -> Text {
  var text = ""
  for row in left.rows {
    for column in 0..right.width {
      var total = Integer.from_int(0)
      for i, number in row {
        total = total.add(to_big(number).mul(to_big(right.rows[i][column])))
      }

      text.add("{total}{if column + 1 == right.width { "\n" } else { " " }}")
    }
  }

  text
}

fn to_big(number: Number) -> Integer {
  Integer.parse_decimal("{number}") else panic("a number prints as its digits")
}

// The number of independent rows, which is the side of the largest square inside them whose
// determinant isn't 0. It tries every square, so it's only for a few small rows.
pub fn plain_rank(rows: [List<Int>], width: Size) -> Int {
  var rank = 0
  for row_set in 0..1 << rows.size {
    for column_set in 0..1 << width {
      chosen = subset(rows, row_set)
      if chosen.size > rank and column_set.count_ones() == chosen.size {
        if determinant(chosen.map(row => subset(row, column_set))) != 0 { rank = chosen.size }
      }
    }
  }

  rank
}

fn subset<T: Copy>(items: [T], bits: Int) -> List<T> {
  var chosen = List<T>()
  for i, item in items {
    if (bits >> i) & 1 == 1 { chosen.push(item) }
  }

  chosen
}

fn determinant(rows: [List<Int>]) -> Int {
  top = rows.first() else return 1
  var total = 0
  for column, number in top {
    minor = rows[1..].map(row => row[..column] + row[column + 1..])
    total += (if column % 2 == 0 { number } else { -number }) * determinant(minor)
  }

  total
}

pub fn job_of(matrix: Str, inputs: [Str], weights: Str) -> Job {
  Job(Frozen.of(of(matrix)), inputs.map(input => Frozen.of(of(input))), of(weights))
}

// What a worker would reply.
pub fn answer_to(job: Job, round: Size, piece: Size) -> Answer {
  Answer { round, piece, values: Frozen.of(job.pieces[piece].times(job.inputs[round])) }
}
