// A set of pieces, for each node to build afresh at every poll.
//
// A worker usually has just a few pieces, for which a hash set would cost more than the rest of the
// poll. But it may have thousands, and searching a list for each would take the square of that.

// Up to this many pieces are quicker to search than to hash.
const few_pieces = 32

type FewCount = Int where 0 <= it <= few_pieces

// The first few pieces take no memory of their own, and the set is only used once they're too many.
pub type PieceSet { few: [Size; few_pieces], few_count: FewCount, many: Set<Size>? }

pub inline fn PieceSet.new(pieces: [Size] = []) -> PieceSet {
  claim every piece: Size { result.has(piece) == pieces.has(piece) }

  if pieces.size > few_pieces {
    return PieceSet { few: [0; few_pieces], few_count: 0, many: Set.of(pieces) }
  }

  var few: [Size; few_pieces] = [0; few_pieces]
  for at, piece in pieces { few[at] = piece }
  PieceSet { few, few_count: pieces.size, many: none }
}

pub inline fn PieceSet.has(self, piece: Size) -> Bool {
  if @many is some(many) { many.has(piece) } else { @few[..@few_count].has(piece) }
}

// Returns true if the piece wasn't there before.
pub inline fn PieceSet.add(edit self, piece: Size) -> Bool {
  claim result == not (old self).has(piece)
  claim every other: Size { @has(other) == (other == piece or (old self).has(other)) }

  if edit @many is some(many) { return many.add(piece) }
  if @has(piece) { return false }
  if @few_count < few_pieces {
    @few[@few_count] = piece
    @few_count += 1
  } else {
    var many = Set.of(@few)
    many.add(piece)
    @many = many
  }

  true
}
