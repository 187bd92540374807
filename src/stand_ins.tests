type Piece = Int where 0 <= it < 4
type Holdings = List<List<Piece>> where it.size > 0

test "each choice is what a look through all the candidates would give" (
  drawn: Holdings,
  pieces: List<Piece>,
) {
  most = each(1, 3)
  var holdings = drawn.map(held => held.first_items(most).map(piece => Size(piece)))
  var stand_ins = StandIns(holdings)
  for piece in pieces + pieces + pieces {
    chosen = stand_ins.choose(piece)
    expect holdings.find_min_by(held => (held.has(piece), held.size)) == chosen
    holdings[chosen].push(piece)
  }
}
