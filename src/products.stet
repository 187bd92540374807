// The products that a run has recovered. Those that nobody will print are only counted.
import ./matrix { Matrix }

pub type Products {
  pub readonly are_kept: Bool,
  pub readonly size: Size = 0,
  pub readonly kept: List<Matrix> = [],
  // All of them, so that claims cover those that weren't kept too. This takes no memory.
  pub readonly recovered: ProofOnly<List<Matrix>> = proof_only([]),
}
  claim @size == @recovered.size
  claim if @are_kept { @kept == @recovered } else { @kept.is_empty() }

pub fn Products.new(are_kept: Bool) -> Products { Products { are_kept } }

pub fn Products.push(edit self, take product: Matrix) {
  claim @recovered == old @recovered + [product] and @are_kept == old @are_kept

  @size += 1
  @recovered = proof_only(@recovered + [product])
  if @are_kept { @kept.push(product) }
}
