// A matrix as text: a line for each row, with spaces or tabs between its numbers.
import ./matrix { Matrix }
import ./number { Number }

const separators = ascii_set(" \t")

pub type Problem =
  | empty
  | not_a_number(line: Int, column: Int)
  | uneven(line: Int, found: Int, expected: Int)

pub Problem is Shown {
  fn text(self) -> LogLine {
    match self {
      :empty => "there are no numbers"
      :not_a_number(line, column) => "line {line}: entry {column} isn't a whole number"
      :uneven(line, found, expected) => "line {line}: the row's width is {found}, not {expected}"
    }
  }
}

pub fn parse(text: Str) -> Matrix {
  var rows = List<List<Number>>()
  for index, line in with_line_feeds(text).lines() {
    row = parse_row(line, index + 1)
    if row.is_empty() { continue }
    if rows.first() is some(first) and row.size != first.size {
      fail Problem.uneven(index + 1, row.size, first.size)
    }

    rows.push(row)
  }

  width = rows.first()?.size else fail Problem.empty
  Matrix(width, rows)
}

// A line may also end with a carriage return alone, where `lines` doesn't split.
fn with_line_feeds(text: Str) -> Text { text.replace("\r\n", "\n").replace("\r", "\n") }

fn parse_row(line: Str, line_number: Int) -> List<Number> {
  var row = List<Number>()
  for word in line.split_in(separators) {
    if word.is_empty() { continue }
    number = Number.parse(word) else fail Problem.not_a_number(line_number, row.size + 1)
    row.push(number)
  }

  row
}

pub fn format(matrix: Matrix) -> Text {
  var text = ""
  for row in matrix.rows {
    text.add(row.map(number => "{number}").join(" "))
    text.add("\n")
  }

  text
}
