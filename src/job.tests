import ./matrix_text
import ./samples

fn uneven_job() -> Job {
  samples.job_of("1 2\n3 4\n5 6", ["10\n1"], "1 0\n0 1\n100 1")
}

test "rows are dealt to the blocks, and an extra piece is their weighted sum" {
  expect uneven_job().pieces.map(piece => matrix_text.format(piece))
    == ["1 2\n5 6\n", "3 4\n0 0\n", "103 204\n500 600\n"]
}

test "the blocks' products go back together without the padding" {
  job = uneven_job()
  blocks = job.pieces[..2].map(piece => piece.times(job.inputs[0]))
  expect matrix_text.format(job.assemble(0, blocks)) == "12\n34\n56\n"
}
