// A study is a plan and the runs that have finished. It decides which runs count, and whether they
// are enough.
//
// Runs count in the order of their seeds, whichever finishes first. Otherwise a study that stopped
// while slow runs were still going would be made up of quick ones.
//
// A seed that failed may be tried again. Its latest try then takes the place of the earlier one.
import ./estimate { Estimate, Value, runs_for_interval }
import ./outcome { Failure, Run }
import ./plan { Plan }

pub type Study {
  pub readonly plan: Plan,
  // One for each of the plan's targets.
  pub readonly estimates: List<Estimate>,
  // The seeds whose values are in the estimates, in the order that they were added.
  pub readonly counted: List<Int> = [],
  pub readonly failures: Map<Int, Failure> = Map(),
  // The seeds that succeeded after failing.
  pub readonly recovered: List<Int> = [],
  // The runs that succeeded while an earlier seed was unfinished.
  pub readonly waiting: Map<Int, List<Value>> = Map(),
  pub readonly first_unfinished: Int,
  // How long each finished seed's latest try took.
  took_ms: Map<Int, Size> = Map(),
  // What each successful run measured, by seed, just as it was recorded.
  pub readonly measured: ProofOnly<SpecMap<Int, List<Value>>> =
    proof_only(SpecMap<Int, List<Value>>()),
}
  claim @estimates.size == @plan.targets.size
  claim every _, values in @waiting { values.size == @plan.targets.size }

  // No seed is counted twice, and each mean has one value for each counted seed.
  claim every i in 0..@counted.size {
    every j in 0..i { @counted[j] != @counted[i] }
  }
  claim every estimate in @estimates { estimate.count == @counted.size }

  // Those values are what the counted runs gave for that measurement, and for no other.
  claim every index, estimate in @estimates {
    estimate.summarizes(values_for(index, @counted, @measured))
  }

  // A successful run has every value. It's either counted, or waits with those values unchanged.
  claim every seed: Int {
    if @measured.get(seed) is some(values) { values.size == @plan.targets.size }
  }
  claim every seed: Int {
    @measured.has(seed) == (@counted.has(seed) or @waiting.has(seed))
  }
  claim every seed, values in @waiting {
    @measured.get(seed) is some(given) and identical(values, given)
  }

  // A seed that's listed as failed isn't counted, and isn't waiting to be.
  claim every seed in @counted { not @failures.has(seed) }
  claim every seed, _ in @waiting { not @failures.has(seed) }

  // The study has no run from before its first seed.
  claim @first_unfinished >= @plan.first_seed
  claim every seed in @counted { seed >= @plan.first_seed }
  claim every seed, _ in @failures { seed >= @plan.first_seed }

  // No run counts ahead of an earlier one that's unfinished.
  claim every seed in @counted { seed < @first_unfinished }
  claim every seed in Int(@plan.first_seed)..@first_unfinished {
    @counted.has(seed) or @failures.has(seed)
  }

  // Nor does one wait once its turn has passed.
  claim every seed, _ in @waiting { seed >= @first_unfinished }

// What each of these seeds gave for the plan's target at `index`. Study's claims rule out the 0.
spec fn values_for(index: Int, seeds: [Int], measured: SpecMap<Int, List<Value>>) -> [Value] {
  seeds.map(seed => measured.get(seed)?.get(index) else 0.0)
}

pub fn Study.new(take plan: Plan) -> Study {
  claim identical(result.plan, plan) and result.measured.is_empty() and result.failures.is_empty()

  estimates = List.filled(plan.targets.size, Estimate())
  first_unfinished = Int(plan.first_seed)
  Study { plan, estimates, first_unfinished }
}

pub fn Study.finished_count(self) -> Int { @counted.size + @failures.size + @waiting.size }

pub fn Study.has_intervals(self) -> Bool { @counted.size >= runs_for_interval }

pub fn Study.seconds_spent(self) -> F64 { @took_ms.values().sum(ms => F64(ms) / 1000.0) }

// Whether the study has yet to get a run with this seed.
pub fn Study.is_fresh(self, seed: Int) -> Bool {
  seed >= @first_unfinished and not @failures.has(seed) and not @waiting.has(seed)
}

// A run has to have a fresh or failed seed, and either all of the measurements or a failure.
pub fn Study.accepts(self, run: Run) -> Bool {
  // A seed that has succeeded takes no other run.
  claim if @measured.has(run.seed) { not result }

  if run.outcome is :measured(values) and values.size != @plan.targets.size { return false }
  @is_fresh(run.seed) or @failures.has(run.seed)
}

pub fn Study.record(edit self, run: Run) {
  require @accepts(run)

  // The run's own seed is never fresh again, and no other is used up.
  claim every seed: Int {
    @is_fresh(seed) == ((old self).is_fresh(seed) and seed != run.seed)
  }

  // The run is listed as failed just if it failed, and the rest of the list stays as it was.
  claim match run.outcome {
    :measured(_) => not @failures.has(run.seed)
    :failed(failure) => @failures.get(run.seed) == failure
  }

  claim every seed: Int {
    seed == run.seed or @failures.get(seed) == (old @failures).get(seed)
  }

  // A successful run's values are kept under its own seed, and a failed run brings none.
  claim match run.outcome {
    :measured(values) => identical(@measured, (old @measured).with_entry(run.seed, values))
    :failed(_) => identical(@measured, old @measured)
  }

  // A seed is recovered just by succeeding while it's listed as failed.
  claim @recovered
    == if run.outcome is :measured(_) and (old @failures).has(run.seed) {
      old @recovered + [run.seed]
    } else {
      old @recovered
    }

  // Runs that had counted stay counted.
  claim every seed in old @counted { @counted.has(seed) }

  // A failed run moves no mean, unless it lets the successful runs that waited for it count.
  claim if run.outcome is :failed(_) and (old @waiting).is_empty() {
    identical(@estimates, old @estimates)
  }

  claim identical(@plan, old @plan)

  // No run is left waiting once its turn has come.
  claim @is_fresh(@first_unfinished)

  @took_ms[run.seed] = run.took_ms
  match run.outcome {
    :measured(values) => {
      if @failures.swap_remove(run.seed) is not none { @recovered.push(run.seed) }
      @measured = proof_only(@measured.with_entry(run.seed, values))
      prove every index in 0..@estimates.size {
        identical(
          values_for(index, @counted, @measured),
          values_for(index, @counted, old @measured),
        )
      }

      // A retry's turn may have come while its seed was failed.
      if run.seed < @first_unfinished {
        add_to_each(edit @estimates, values)
        @counted.push(run.seed)
        prove every index, value in values {
          identical(
            values_for(index, @counted, @measured),
            values_for(index, old @counted, @measured) + [value],
          )
        }

        prove every index, estimate in @estimates {
          estimate.summarizes(values_for(index, @counted, @measured))
        }
      } else {
        @waiting[run.seed] = values
      }
    }
    :failed(failure) => @failures[run.seed] = failure
  }

  while @advance() {
    // The prover can do without this, but only by a long search.
    invariant every seed: Int {
      @is_fresh(seed) == ((old self).is_fresh(seed) and seed != run.seed)
    }

    invariant if run.outcome is :failed(_) and (old @waiting).is_empty() {
      @waiting.is_empty() and identical(@estimates, old @estimates)
    }
  }
}

// Moves past the first unfinished seed, and returns true, if its run has now finished.
fn Study.advance(edit self) -> Bool {
  claim every other: Int { @is_fresh(other) == (old self).is_fresh(other) }
  claim if (old @waiting).is_empty() {
    @waiting.is_empty() and identical(@estimates, old @estimates)
  }

  seed = @first_unfinished
  if @waiting.swap_remove(seed) is some(values) {
    add_to_each(edit @estimates, values)
    @counted.push(seed)
  } else if not @failures.has(seed) {
    return false
  }

  @first_unfinished += 1
  true
}

fn add_to_each(edit estimates: [Estimate], values: [Value]) {
  require estimates.size == values.size
  claim every index, estimate in estimates { estimate.count == (old estimates)[index].count + 1 }
  claim every index, estimate in estimates {
    every earlier: List<Value> {
      if (old estimates)[index].summarizes(earlier) {
        estimate.summarizes(earlier + [values[index]])
      }
    }
  }

  for index, value in values { estimates[index].add(value) }
}

// Whether the plan's target at `index` has an interval, and one that's no wider than it asks for.
pub spec fn Study.is_within_tolerance(self, index: Int) -> Bool {
  estimate = @estimates.get(index) else return false
  target = @plan.targets.get(index) else return false
  margin = estimate.margin(@plan.confidence) else return false
  match target.tolerance {
    :absolute(amount) => margin <= amount
    :percent_of_mean(percent) => margin <= estimate.mean.abs() * (percent / 100.0)
  }
}

pub fn Study.is_met(self, index: Size) -> Bool {
  require index < @estimates.size
  claim result == @is_within_tolerance(index)

  @estimates[index].meets(@plan.targets[index].tolerance, @plan.confidence)
}

pub fn Study.is_precise(self) -> Bool {
  claim result
    == (@counted.size >= @plan.min_runs
      and every index in 0..@estimates.size { @is_within_tolerance(index) })

  // No precise answer has a mean that rests on too few values.
  claim if result {
    every estimate in @estimates { estimate.count >= 2 and estimate.count >= @plan.min_runs }
  }

  if @counted.size < @plan.min_runs { return false }
  for index in 0..@estimates.size {
    if not @is_met(index) { return false }
  }

  true
}
