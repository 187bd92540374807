// Matrices for tests, and a plain product to compare with.
import big { Integer }
import ./matrix { Matrix }
import ./matrix_text
import ./number { Number }

pub type Side = Int where 1 <= it <= 7
pub type Cells = List<Int> where it.size > 0

pub fn of(text: Str) -> Matrix {
  matrix_text.parse(text) catch _ { panic("not a matrix") }
}

// Goes round `cells` as often as it takes, from `start`.
pub fn filled(height: Size, width: Size, cells: Cells, start: Size = 0) -> Matrix {
  rows = List.filled_by(height, row => {
    List.filled_by(width, column => Number(cells[(start + row * width + column) % cells.size]))
  })

  Matrix(width, rows)
}

// The textbook's three loops, which share no arithmetic with the program.
pub fn plain_product(left: Matrix, right: Matrix) -> Text {
  var text = ""
  for row in left.rows {
    for column in 0..right.width {
      var total = Integer.from_int(0)
      for i, number in row {
        total = total.add(to_big(number).mul(to_big(right.rows[i][column])))
      }

      text.add("{total}{if column + 1 == right.width { "\n" } else { " " }}")
    }
  }

  text
}

fn to_big(number: Number) -> Integer {
  Integer.parse_decimal("{number}") else panic("a number prints as its digits")
}
