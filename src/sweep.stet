// Compares the schemes at several block counts, and finds each scheme's best.
import ./comparison { Plan }
import ./scheme { Scheme }
import ./wait_stats { WaitStats }

// All that's kept of one block count's two runs. A run that gave up has none.
pub data Trial { blocks: Size, combined: WaitStats?, duplicated: WaitStats? }

pub fn Trial.stats(self, scheme: Scheme) -> WaitStats? {
  match scheme {
    :combined => @combined
    :duplicated => @duplicated
  }
}

// The counts take turns, so that only one count's pieces and logs are in memory at a time.
pub fn run(plan: Plan, block_counts: [Size]) -> List<Trial> {
  // Each trial has the waits of running its count alone, with nothing else changed.
  claim result.size == block_counts.size
  claim every at, blocks in block_counts {
    spec alone = comparison.compare(plan, blocks)
    result[at].blocks == blocks
      and result[at].combined == WaitStats.of(alone.combined.waits(), plan.inputs.size)
      and result[at].duplicated == WaitStats.of(alone.duplicated.waits(), plan.inputs.size)
  }

  // Every count meets the same speeds, slow workers, departures and exempt workers.
  claim before comparison.compare(used, _) {
    used.workers == plan.workers and used.conditions == plan.conditions
  }

  block_counts.map(blocks => {
    both = comparison.compare(plan, blocks)
    Trial {
      blocks,
      combined: WaitStats.of(both.combined.waits(), plan.inputs.size),
      duplicated: WaitStats.of(both.duplicated.waits(), plan.inputs.size),
    }
  })
}

pub data FinishedRun { blocks: Size, total: Duration }

pub fn best(trials: [Trial], scheme: Scheme) -> FinishedRun? {
  claim (result is none) == every trial in trials { trial.stats(scheme) is none }

  // It's one of the scheme's runs, and it finished.
  claim if result is some(chosen) {
    any trial in trials {
      trial.blocks == chosen.blocks and trial.stats(scheme)?.total == chosen.total
    }
  }

  // No finished run waited less, and none that waited as long would have a worker store less.
  claim if result is some(chosen) {
    every trial in trials {
      if trial.stats(scheme) is some(stats) {
        chosen.total < stats.total
          or (chosen.total == stats.total and chosen.blocks >= trial.blocks)
      }
    }
  }

  finished = trials.filter_map(trial => FinishedRun {
    blocks: trial.blocks,
    total: try trial.stats(scheme)?.total,
  })

  finished.min_by(candidate => (candidate.total, -candidate.blocks))
}
