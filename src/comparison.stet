// Runs the same work under both schemes.
import ./conditions { Conditions }
import ./job { Job }
import ./matrix { Matrix }
import ./scheme { Scheme }
import ./simulation { Outcome }

// All that a comparison needs but the block count, which a sweep varies.
pub data Plan {
  matrix: Frozen<Matrix>,
  inputs: List<Frozen<Matrix>>,  // One for each round.
  workers: Size,
  conditions: Conditions,
  keeps_products: Bool = true,
}

pub data Comparison { combined: Outcome, duplicated: Outcome }

pub fn compare(plan: Plan, blocks: Size) -> Comparison {
  claim is_exact(result.combined, plan) and is_exact(result.duplicated, plan)

  // Only the combined run's products are ever printed.
  claim result.combined.products.are_kept == plan.keeps_products
  claim not result.duplicated.products.are_kept

  // Each scheme gets the plan's workers, these blocks, and the same speeds, slowness, departures
  // and exempt workers.
  claim before simulation.run(job, conditions) {
    job.pieces.size == plan.workers
      and job.block_count() == blocks
      and job.block_height == plan.matrix.height().ceil_div(blocks)
      and conditions == plan.conditions
  }

  Comparison { combined: run(plan, blocks, :combined), duplicated: run(plan, blocks, :duplicated) }
}

// Each product that was recovered is the ordinary product of the matrix and that round's input.
spec fn is_exact(outcome: Outcome, plan: Plan) -> Bool {
  every round, product in outcome.products.recovered {
    round < plan.inputs.size and product.is_product(plan.matrix, plan.inputs[round])
  }
}

fn run(plan: Plan, blocks: Size, scheme: Scheme) -> Outcome {
  claim is_exact(result, plan)

  job = Job(plan.matrix, plan.inputs, scheme.weights(plan.workers, blocks))
  simulation.run(Frozen.of(job), plan.conditions, plan.keeps_products and scheme is :combined)
}
