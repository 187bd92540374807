// Chooses stand-ins one after another, without looking through all the candidates for each.
//
// A candidate is known here by its position among them, and a piece by its original.
import sorted { SortedSet }

// How many pieces a candidate has, and its position.
type Rank = (Int, Int)

pub type StandIns {
  ranks: SortedSet<Rank>,
  held: Set<(Int, Int)>,  // Each candidate, with each of its pieces.
  // For a piece, every candidate before this rank has a copy. That stays so, since ranks only rise.
  searched_to: Map<Size, Rank> = Map(),
}

// Takes the pieces that each candidate has.
pub fn StandIns.new(holdings: [List<Size>]) -> StandIns {
  var ranks = List<Rank>(), held = Set<(Int, Int)>()
  for candidate, pieces in holdings {
    ranks.push((pieces.size, candidate))
    for piece in pieces { held.add((candidate, piece)) }
  }

  StandIns { ranks: SortedSet.of(ranks), held }
}

// Gives a piece to the first of the least busy candidates. One that has a copy comes last, since a
// second copy on the same worker would be no sooner and no safer.
pub fn StandIns.choose(edit self, piece: Size) -> Int {
  edit searched_to = @searched_to.get_or_insert(piece, (0, 0))
  without_copy: Rank? =
    @ranks.iter().at_least(searched_to).first_where(rank => not @held.has((rank.1, piece)))
  searched_to = without_copy else (Int.max_value(), 0)

  (load, candidate) = without_copy else @ranks.first() else panic("there's a candidate")
  _ = @ranks.remove((load, candidate))
  _ = @ranks.add((load + 1, candidate))
  @held.add((candidate, piece))
  candidate
}
