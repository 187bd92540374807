import ./matrix_text
import ./number { Number }
import ./samples { Cells, Weight, answer_to }

test "each kind of useless answer leaves the round waiting" {
  // Piece 3 is twice piece 2.
  job = samples.job_of("1 2\n3 4\n5 6", ["1\n1", "10\n1"], "1 0\n0 1\n2 3\n4 6")
  var round = Round(Frozen.of(job), 1)
  expect round.add(answer_to(job, 1, 2)) == :new
  expect round.add(answer_to(job, 1, 2)) == :repeated
  expect round.add(answer_to(job, 1, 3)) == :redundant
  expect round.add(answer_to(job, 1, 3)) == :repeated
  expect round.add(answer_to(job, 0, 1)) == :stale
  expect round.product() is none

  expect round.add(answer_to(job, 1, 1)) == :new
  expect round.product().map(product => matrix_text.format(product)) == "12\n34\n56\n"
}

type Height = Int where 3 <= it <= 7
type Piece = Int where 0 <= it < 6
type Arrivals = List<(Piece, Bool)> where it.size <= 20

test "the product comes with the third independent answer of its own round" (
  weights: [[Weight; 3]; 6],
  arrivals: Arrivals,
  height: Height,
  cells: Cells,
) {
  left = samples.filled(height, 2, cells)
  inputs = List.filled_by(2, start => Frozen.of(samples.filled(2, 2, cells, start: start + 1)))
  job = Job(Frozen.of(left), inputs, Matrix(3, weights.map(row => row.map(n => Number(n)))))

  var round = Round(Frozen.of(job), 1), heard = List<List<Int>>(), counted = 0
  for (piece, is_stale) in arrivals {
    if not is_stale { heard.push_unique(weights[piece].map(n => Int(n))) }
    if round.add(answer_to(job, if is_stale { 0 } else { 1 }, piece)) is :new { counted += 1 }
    expect counted == samples.plain_rank(heard, 3)
    expect round.product().map(product => matrix_text.format(product))
      == if counted == 3 { samples.plain_product(left, inputs[1]) } else { none }
  }
}
