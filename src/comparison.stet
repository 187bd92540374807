// Runs the same work under both schemes.
import ./conditions { Conditions }
import ./job { Job }
import ./matrix { Matrix }
import ./scheme { Scheme }
import ./simulation { Outcome }

pub data Plan {
  matrix: Frozen<Matrix>,
  inputs: List<Frozen<Matrix>>,  // One for each round.
  workers: Size,
  blocks: Size,
  conditions: Conditions,
  keeps_products: Bool = true,
}

pub data Comparison { combined: Outcome, duplicated: Outcome }

pub fn compare(plan: Plan) -> Comparison {
  claim is_exact(result.combined, plan) and is_exact(result.duplicated, plan)

  // Only the combined run's products are ever printed.
  claim result.combined.products.are_kept == plan.keeps_products
  claim not result.duplicated.products.are_kept

  // Each scheme gets the plan's workers and blocks, and the same speeds, slowness, departures and
  // exempt workers.
  claim before simulation.run(job, conditions) {
    job.pieces.size == plan.workers
      and job.block_count() == plan.blocks
      and job.block_height == plan.matrix.height().ceil_div(plan.blocks)
      and conditions == plan.conditions
  }

  Comparison { combined: run(plan, :combined), duplicated: run(plan, :duplicated) }
}

// Each product that was recovered is the ordinary product of the matrix and that round's input.
spec fn is_exact(outcome: Outcome, plan: Plan) -> Bool {
  every round, product in outcome.products.recovered {
    round < plan.inputs.size and product.is_product(plan.matrix, plan.inputs[round])
  }
}

fn run(plan: Plan, scheme: Scheme) -> Outcome {
  claim is_exact(result, plan)

  job = Job(plan.matrix, plan.inputs, scheme.weights(plan.workers, plan.blocks))
  simulation.run(Frozen.of(job), plan.conditions, plan.keeps_products and scheme is :combined)
}
