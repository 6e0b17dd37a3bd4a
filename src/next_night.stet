// Carries a plan's work over to tomorrow.
part of plan

// The night as it will stand once the plan has run. Only `done` changes.
pub fn Plan.next_night(self) -> Night {
  var next = copy @night
  for name, edit simulation in next.simulations {
    simulation.done = @runs.get(name) else @finished.results.get(name)
  }

  for name, edit shot in next.shots {
    shot.done = @finished.fresh_entries(shot)
    if @renders.get(name) is some(version) and @count_to_render(name) > 0 and shot.may_have_done() {
      shot.done.push(version)
    }
  }

  next
}
