// A set may begin with few pieces or many, and may outgrow the few as it's added to.
test "it has just the pieces that it began with or was given" (step: u8, added: List<u8>) {
  size = each(0, 1, few_pieces - 1, few_pieces, few_pieces + 1)
  var model = List.filled_by(size, at => Size(at * Int(step) % 256))
  var pieces = PieceSet(model)
  for piece in added + List.filled_by(2 * few_pieces, at => u8(at)) {
    expect pieces.add(piece) == not model.has(piece)
    model.push(piece)
  }

  for piece in 0..256 { expect pieces.has(piece) == model.has(piece) }
}
