// The lemmas behind the allocator's claims.
part of allocator

// If a sorted list is cut into groups of equals, whoever is ahead is in an earlier group.
proof fn ahead_is_in_earlier_group<K: Equal + Exact>(
  requests: [Request],
  key: fn(Request) -> K,
  is_ahead: fn(Request, Request) -> Bool,
) {
  require every j in 0..requests.size {
    every i in 0..j { not is_ahead(requests[j], requests[i]) }
  }

  require every a in requests {
    every b in requests { key(a) != key(b) or not is_ahead(a, b) }
  }

  decreases requests.size

  spec groups = requests.chunks_by(key)
  claim every j in 0..groups.size {
    every request in groups[j] {
      every other in requests {
        if is_ahead(other, request) {
          any i in 0..j { lists(groups[i], other.name) }
        }
      }
    }
  }

  if requests.size > 0 {
    size = groups[0].size
    rest = requests[size..]
    ahead_is_in_earlier_group(rest, key, is_ahead)
    prove identical(groups, [requests[..size]] + rest.chunks_by(key))
  }
}

// If a sorted list is cut into days, no day comes up twice.
proof fn day_is_in_one_group(requests: [Request]) {
  require are_by_urgency(requests)
  decreases requests.size

  spec days = requests.chunks_by(request => request.shot.due)
  claim every day in days {
    every request in day {
      every other in requests {
        if other.shot.due == request.shot.due { lists(day, other.name) }
      }
    }
  }

  if requests.size > 0 {
    size = days[0].size
    rest = requests[size..]
    day_is_in_one_group(rest)
    prove identical(days, [requests[..size]] + rest.chunks_by(request => request.shot.due))
    prove every i in 0..size { requests[i].shot.due == requests[0].shot.due }
    prove size == requests.size or requests[0].shot.due < requests[size].shot.due
    prove every i in size..requests.size { requests[0].shot.due < requests[i].shot.due }
    prove every j in 1..days.size {
      identical(days[j], rest.chunks_by(request => request.shot.due)[j - 1])
    }

    prove every j in 1..days.size {
      every request in days[j] { requests[0].shot.due < request.shot.due }
    }

    prove every at in 0..requests.size {
      if at < size {
        lists(days[0], requests[at].name)
      } else {
        identical(requests[at], rest[at - size])
      }
    }
  }
}

proof fn leaves_less_room(plan: Plan, later: Plan, name: Str) {
  require later.gives_more(name, plan)
  claim room_to_improve(later) < room_to_improve(plan)

  names = plan.night.shots.keys()
  at = names.find_where(shot => shot == name) else 0
  sum_without(names, at, shot => room_above(later.renders.get(shot)))
  sum_without(names, at, shot => room_above(plan.renders.get(shot)))
  sum_le(
    names.without(at),
    shot => room_above(later.renders.get(shot)),
    shot => room_above(plan.renders.get(shot)),
  )
}

proof fn those_ahead_have_started(plan: Plan, turns: [Request], at: Int) {
  require 0 <= at < turns.size, are_shots(plan.night, turns), are_in_starting_order(turns)
  require every name, _ in plan.night.shots { lists(turns, name) }
  require every done in turns[..at] { plan.has_started_all_it_can(done.name) }
  claim starts_ahead_of_nobody(plan, turns[at].name)
}

// A finished version adds nothing to the bill of a shot that has none, so it always fits.
proof fn finished_steps_are_free(plan: Plan, name: Str) {
  require plan.night.shots.has(name),
    not plan.renders.has(name) or has_its_finished_frames(plan, name)
  claim every version: Version {
    if not plan.renders.has(name) and is_finished(plan.night, name, version) {
      plan.is_step_up(name, version)
        and plan.has_room(name, version)
        and plan.added_bill(name, version, :machine) == 0
    }
  } by {
    nothing_to_add(plan, name, version)
  }
}

proof fn gets_finished_frames(plan: Plan, later: Plan, name: Str, version: Version) {
  require later.includes(plan), later.renders.get(name) == version, plan.is_step_up(name, version)
  require if plan.renders.has(name) {
    has_its_finished_frames(plan, name)
  } else {
    wins_its_ties(plan, name, version)
  }

  claim has_its_finished_frames(later, name)

  finished_steps_are_free(plan, name)
  nothing_to_add(plan, name, version)
}

proof fn keeps_finished_frames(plan: Plan, later: Plan) {
  require later.includes(plan)
  claim every name: Text {
    if has_its_finished_frames(plan, name) { has_its_finished_frames(later, name) }
  }
}

proof fn finished_tomorrow(tonight: Plan, name: Str) {
  require tonight.renders.has(name), not is_too_long(tonight.night.shots[name])
  claim is_finished(tonight.next_night(), name, tonight.renders[name])
}
