// The lemmas behind the claims about refining.
part of plan

// Raising a simulation frees none that's before it in the order, since none of those needs it.
proof fn stay_finest(night: Night, runs: Runs, raised: Runs, order: [Text], at: Int) {
  require is_run_order(night, order), 0 <= at < order.size
  require every name: Text { name == order[at] or raised.get(name) == runs.get(name) }
  claim every done in order[..=at] {
    every quality: Quality {
      is_finest(night, raised, done, quality) == is_finest(night, runs, done, quality)
    }
  }
}

proof fn refining_is_free(plan: Plan, runs: Runs) {
  require plan.is_refined_by(runs)
  claim every limit: Limit {
    runs_bill(plan.night, runs, limit) == runs_bill(plan.night, plan.runs, limit)
  } by {
    runs_bill_by_simulation(plan.night, plan.runs, limit)
    runs_bill_by_simulation(plan.night, runs, limit)
    prove every name in plan.night.simulations.keys() {
      run_bill(plan.night, name, runs.get(name), limit)
        == run_bill(plan.night, name, plan.runs.get(name), limit)
    }
  }

  claim every name, quality in runs {
    is_worth_running(plan.night, plan.granted_runs(), plan.head_starts, name, quality)
  }
}
