// Prices a step up for a shot, and finds the limits that it would go over.
part of plan

// What a grant would add to the plan as it stands.
internal type Quote {
  simulations: List<Text>,  // those that would have to be run, or run at a finer quality
  charges: Charges,
}
  claim every limit: Limit {
    -max_quoted_minutes <= amount(@charges, limit) <= max_quoted_minutes
  }

// The most frames at the largest estimate, and then the most simulations at that estimate too. Both
// fit in an Int, so no quote overflows.
const max_render_minutes = (max_frame + 1) * max_minutes
const max_quoted_minutes = max_render_minutes + max_simulations * max_minutes

pub data Shortage { limit: Limit, minutes: Int }

// Only the difference from what's already granted is charged.
internal fn Plan.quote(self, name: Str, version: Version) -> Quote {
  require @night.shots.has(name)
  proved require offers(@night.shots[name], version)
  claim never panics
  claim @night.shots.get(name) is some(shot)
    and are_missing(@night, @granted_runs(), result.simulations, shot.needs, version.quality)
  claim every limit: Limit {
    amount(result.charges, limit) == @added_bill(name, version, limit)
  }

  shot = shot_named(@night, name)
  var charges = Charges()
  paid = if @renders.get(name) is some(granted) { @render_minutes(name, shot, granted) } else { 0 }
  charge(edit charges, shot.show, shot.licenses, @render_minutes(name, shot, version) - paid)

  @quote_runs(@granted_runs(), shot.needs, version.quality, charges)
}

// Adds to `charges` what it takes to bring all that `needs` depends on up to this quality. One
// that's already in `runs` is only charged the difference.
fn Plan.quote_runs(
  self,
  runs: Runs,
  needs: [Text],
  quality: Quality,
  take charges: Charges,
) -> Quote {
  proved require have_their_needs(@night, runs)
  proved require every need in needs { @night.simulations.has(need) }
  proved require every limit: Limit { amount(charges, limit).abs() <= max_render_minutes }
  claim never panics
  claim are_missing(@night, runs, result.simulations, needs, quality)
  claim every limit: Limit {
    amount(result.charges, limit)
      == amount(old charges, limit) + needs_bill(@night, runs, needs, quality, limit)
  }

  simulations = missing_simulations(@night, @finished.results, runs, needs, quality)
  for at, needed in simulations {
    invariant every limit: Limit {
      amount(charges, limit).abs() <= max_render_minutes + at * max_minutes
    }

    invariant every limit: Limit {
      amount(charges, limit)
        == amount(old charges, limit) + rerun_bill(@night, runs, simulations[..at], quality, limit)
    }

    simulation = simulation_named(@night, needed)
    paid = if runs.get(needed) is some(rougher) { run_minutes(simulation, rougher) } else { 0 }
    extra = run_minutes(simulation, quality) - paid
    charge(edit charges, simulation.show, simulation.licenses, extra)
  }

  proof missing_are_billed(@night, runs, simulations, needs, quality)
  Quote { simulations, charges }
}

internal fn Quote.machine_minutes(self) -> Int { @charges.get(:machine) else 0 }

// Only the frames that aren't done are charged.
internal fn Plan.render_minutes(self, name: Str, shot: Shot, version: Version) -> Int {
  proved require @night.shots.get(name) is some(named)
    and identical(named, shot)
    and offers(shot, version)
  claim result == render_bill(@night, name, version, :machine)
  claim 0 <= result <= max_render_minutes

  per_frame = shot.minutes_per_frame.at(version.quality) else panic("a valid shot has an estimate")
  @finished.count_to_render(name, version) * per_frame
}

// The limits that the quote would go over, and by how much.
internal fn Plan.shortages(self, quote: Quote) -> List<Shortage> {
  claim result.is_empty() == every limit: Limit {
    amount(@granted_charges, limit) + amount(quote.charges, limit) <= @night.available(limit)
  }

  claim every limit: Limit {
    result.count(shortage => shortage.limit == limit)
      == if @overrun(quote, limit) > 0 { 1 } else { 0 }
  }

  claim every shortage in result { shortage.minutes == @overrun(quote, shortage.limit) }

  var shortages = List<Shortage>()
  for limit, minutes in quote.charges {
    invariant shortages.is_empty() == every done: Limit {
      _rest.has(done)
        or amount(@granted_charges, done) + amount(quote.charges, done) <= @night.available(done)
    }

    invariant every done: Limit {
      shortages.count(shortage => shortage.limit == done)
        == if not _rest.has(done) and @overrun(quote, done) > 0 { 1 } else { 0 }
    }

    over = @used_by_grants(limit) + minutes - @night.available(limit)
    if over > 0 { shortages.push(Shortage { limit, minutes: over }) }
  }

  shortages
}

// The rest defines the terms that the claims use.

spec fn Plan.overrun(self, quote: Quote, limit: Limit) -> Int {
  @granted_bill(limit) + amount(quote.charges, limit) - @night.available(limit)
}
