// outrun MATRIX INPUT
import cli
import io
import system
import ./matrix { Matrix }
import ./matrix_text

// Multiplies MATRIX by INPUT.
data Options { matrix: cli.File, input: cli.File }

Options is cli.Cli { matrix as "MATRIX", input as "INPUT" }

type BadInput { message: Text }

fn read_matrix(file: cli.File) -> Matrix {
  text = io.read_text(file.path()) catch e { fail BadInput { message: "{e.unquoted()}" } }
  matrix_text.parse(text) catch e { fail BadInput { message: "{file.text()}: {e}" } }
}

fn read_input(file: cli.File, matrix: Matrix) -> Matrix {
  input = read_matrix(file)
  if input.height() != matrix.width {
    fail BadInput {
      message: "{file.text()}: its height is {input.height()}, but the matrix's width is {matrix.width}",
    }
  }

  input
}

fn run(options: Options) {
  matrix = read_matrix(options.matrix)
  input = read_input(options.input, matrix)
  io.write_stdout(matrix_text.format(matrix.times(input)))
}

fn main() -> u8 {
  options = cli.read<Options>("outrun") catch e { return cli.report(e) }
  run(options) catch e {
    return match e {
      BadInput(bad) => io.report(2, "outrun: {system.unquoted_line(bad.message)}")
      io.Error(lost) => io.report(3, "outrun: the output is incomplete: {lost}")
    }
  }

  0
}
