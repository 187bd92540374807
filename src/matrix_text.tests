import ./samples { Cells, Side }

test "what's printed reads back" (height: Side, width: Side, cells: Cells) {
  matrix = samples.filled(height, width, cells)
  expect parse(format(matrix)).rows == matrix.rows
}

expect format(parse("\r\n 1\t-2 \r\n\n+3   04")) == "1 -2\n3 4\n"
expect parse(each("", " \n\n")) fails :empty
expect parse("1 2\n\n3 4.5") fails :not_a_number(3, 2)
expect parse("1 2\n3") fails :uneven(2, 1, 2)
