// Finds an order that a night's simulations can run in.
part of night

// A simulation that the search is inside, and how many of its needs are already in the order.
data Visit { name: Text, needs_done: Size }

// The names of a valid night's simulations, each after those that it needs.
internal fn Night.run_order(self) -> List<Text> {
  proved require has_run_order(self)
  claim is_run_order(self, result)

  found = @order_or_cycle()
  proof if found is :cycle(names) { cycle_rules_out_order(self, names) }
  :sorted(order) = take found else panic("a valid night has no cycle")
  order
}

// That order, or else some simulations that need each other.
internal fn Night.order_or_cycle(self) -> graph.SortResult<Text> {
  proved require every _, simulation in @simulations {
    every need in simulation.needs { @simulations.has(need) }
  }

  claim if result is :sorted(order) { is_run_order(self, order) }
  claim if result is :cycle(names) { is_cycle(self, names) }

  // The search goes depth first, and `is_placed` is false for the simulations that it's inside. It
  // keeps its own stack, so a long chain can't overflow the real one.
  var order = List<Text>(), is_placed = Map<Text, Bool>()
  for start, _ in @simulations {
    invariant are_distinct(order) and follow_their_needs(self, order)
    invariant every name: Text {
      is_placed.get(name) == if order.has(name) { true } else { none }
    }

    invariant every name, _ in @simulations { _rest.has(name) or order.has(name) }

    if is_placed.has(start) { continue }
    var path: List<Visit> = [Visit { name: start, needs_done: 0 }]
    is_placed[start] = false
    while path.pop() is some(visit) {
      decreases (
        @simulations.keys().count(name => not is_placed.has(name)),
        path.size,
        needs_left(self, path),
      )

      invariant are_distinct(order) and follow_their_needs(self, order)
      invariant every name: Text { (is_placed.get(name) == true) == order.has(name) }
      invariant every name: Text {
        (is_placed.get(name) == false) == any step in path { step.name == name }
      }

      invariant every i in 0..path.size {
        every j in 0..i { path[i].name != path[j].name }
      }

      invariant every i in 1..path.size { needs_directly(self, path[i - 1].name, path[i].name) }
      invariant every step in path {
        @simulations.get(step.name) is some(simulation)
          and step.needs_done <= simulation.needs.size
          and every at in 0..step.needs_done { order.has(simulation.needs[at]) }
      }

      invariant is_placed.has(start)
      invariant every name, _ in @simulations { _rest.has(name) or is_placed.has(name) }

      need = @simulations[visit.name].needs.get(visit.needs_done) else {
        is_placed[visit.name] = true
        order.push(visit.name)
        continue
      }

      match is_placed.get(need) {
        some(true) => path.push(Visit { ..visit, needs_done: visit.needs_done + 1 })
        some(false) => {
          path.push(visit)
          at = path.find_where(step => step.name == need) else panic("it's on the path")
          return :cycle(path[at..].map(step => copy step.name))
        }
        none => {
          path.push(visit)
          path.push(Visit { name: need, needs_done: 0 })
          is_placed[need] = false
        }
      }
    }
  }

  :sorted(order)
}

// How many needs the search has yet to look at, for the simulation that it's in now.
spec fn needs_left(night: Night, path: [Visit]) -> Int {
  visit = path.last() else return 0
  simulation = night.simulations.get(visit.name) else return 0
  simulation.needs.size - visit.needs_done
}

pub spec fn has_run_order(night: Night) -> Bool {
  any order: List<Text> { is_run_order(night, order) }
}

// Lists each of the night's simulations once, after all those that it needs.
pub spec fn is_run_order(night: Night, order: [Text]) -> Bool {
  are_distinct(order)
    and follow_their_needs(night, order)
    and every name, _ in night.simulations { order.has(name) }
}

pub spec fn follow_their_needs(night: Night, names: [Text]) -> Bool {
  every at, name in names {
    night.simulations.get(name) is some(simulation)
      and every need in simulation.needs { names[..at].has(need) }
  }
}

// Each of these simulations needs the next, and the last needs the first.
pub spec fn is_cycle(night: Night, names: [Text]) -> Bool {
  names.size > 0
    and needs_directly(night, names[names.size - 1], names[0])
    and every at in 1..names.size { needs_directly(night, names[at - 1], names[at]) }
}

pub spec fn needs_directly(night: Night, name: Str, need: Str) -> Bool {
  night.simulations.get(name) is some(simulation) and simulation.needs.has(need)
}

pub spec fn are_distinct(names: [Text]) -> Bool {
  every i in 0..names.size {
    every j in 0..i { names[i] != names[j] }
  }
}

// No simulation of a cycle can be the first of them to run.
pub proof fn cycle_rules_out_order(night: Night, cycle: [Text]) {
  require is_cycle(night, cycle)
  claim not has_run_order(night)

  prove every order: List<Text> { not is_run_order(night, order) } by {
    if is_run_order(night, order) {
      prove every size in 0..=order.size {
        every name in cycle { not order[..size].has(name) }
      }
    }
  }
}
