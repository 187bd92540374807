import ./samples { Cells, Side }

test "what's printed reads back" (height: Side, width: Side, cells: Cells) {
  matrix = samples.filled(height, width, cells)
  expect parse(format(matrix)).rows == matrix.rows
}

expect format(parse("\r\n 1\t-2 \r\n\n+3   04")) == "1 -2\n3 4\n"
expect parse(each("", " \n\n")) fails :empty
expect parse("1 2\n\n3 4.5") fails :not_a_number(3, 2)
expect parse("1 2\n3") fails :uneven(2, 1, 2)

test "only a space or a tab puts two numbers in one row" {
  between = Char(u8(each(0..128)))
  text = "1{between}2"
  match between {
    ' ' | '\t' => expect format(parse(text)) == "1 2\n"
    '\n' | '\r' => expect format(parse(text)) == "1\n2\n"
    '0'..='9' => expect format(parse(text)) == "{text}\n"
    else => expect parse(text) fails :not_a_number(1, 1)
  }
}

table Ending | text: Str {
  lf         | "\n"
  cr_lf      | "\r\n"
  cr         | "\r"
}

test "however its lines end, each is a row, and is counted once" (
  first: Ending,
  others: List<Ending>,
) {
  endings = [first] + others
  text = endings.map(ending => "1 2{ending.text}").join("")
  expect format(parse(text)) == "1 2\n".repeat(endings.size)
  expect parse("{text}x") fails :not_a_number(line, 1) and line == endings.size + 1
}
