import ./matrix_text
import ./samples { Cells, Side }

expect samples.of("1 2\n3 4\n5 6").times(samples.of("1 0\n-1 10")).rows
  == samples.of("-1 20\n-1 40\n-1 60").rows

test "the product is the textbook's" (height: Side, depth: Side, width: Side, cells: Cells) {
  left = samples.filled(height, depth, cells)
  right = samples.filled(depth, width, cells, start: 3)
  expect matrix_text.format(left.times(right)) == samples.plain_product(left, right)
}
