// Decides who is served next. The plan decides what's allowed.
part proofs/allocator

import ./finished { are_saved, left_count }
import ./frames { max_frame }
import ./night { Minutes, Night, Shot, Version, is_too_long, offers }
import ./plan { Plan, cheapest_leaves_no_refund, had_room, nothing_to_add, stays_at_best }
import ./validation { is_valid }

data Request { name: Str, shot: read Shot, smallest_minutes: Int }

// The requests of one show that are waiting for a turn.
data ShowQueue { show: Str, requests: Deque<Request> }

// Gives the shots their smallest versions, and spends what's left on upgrades, and then on head
// starts if the night asks for them. Each simulation is then run as finely as it was paid for.
// Fails if the night isn't valid.
pub fn allocate(night: Night) -> Plan {
  claim succeeds == is_valid(night)
  claim never panics
  claim terminates
  claim if succeeds { identical(result.night, night) }

  // Nobody is upgraded while there's any way to give something to a shot that has nothing, or while
  // a shot has fewer frames than a version that's finished.
  claim before Plan.grant(plan, name, _) {
    if plan.renders.has(name) { all_have_their_minimum(plan) }
  }

  // Nor is an upgrade hidden in a first version: no plan could serve the shot in fewer minutes.
  claim before Plan.grant(plan, name, version) { is_cheapest(plan, name, version) }

  // Of the steps that fit and cost the same, it gets the one with the most frames, and then the
  // finest.
  claim before Plan.grant(plan, name, version) { wins_its_ties(plan, name, version) }

  // No shot is served while there's any way to do the same for one that's more urgent.
  claim before Plan.grant(plan, name, _) { overtakes_nobody(plan, name) }

  // Nor is a shot upgraded while one that's due that day could be, in a show that has had less.
  claim before Plan.grant(plan, name, _) {
    if plan.renders.has(name) { has_least_share(plan, name) }
  }

  // Minutes aren't left unused if they could have given a shot something, or something better.
  claim if succeeds {
    every name, _ in night.shots { result.is_at_best(name) }
  }

  // No shot has fewer frames than a version that earlier nights have finished.
  claim if succeeds {
    every name, _ in night.shots { has_its_finished_frames(result, name) }
  }

  // Head starts come last, so no version is chosen while one has minutes.
  claim before Plan.grant(_, _, _) { Plan.give_head_start never called }

  // No shot takes its turn at a head start while one that's ahead of it could start another frame.
  claim before Plan.give_head_start(plan, name) { starts_ahead_of_nobody(plan, name) }

  // Minutes aren't left idle if they could have started another frame.
  claim if succeeds {
    every name, _ in night.shots { result.has_started_all_it_can(name) }
  }

  // No simulation is run rougher than was paid for, unless one that it needs is.
  claim if succeeds { result.has_finest_runs() }

  var plan = Plan(night)
  requests = requests_by_urgency(night, plan)
  grant_smallest_versions(edit plan, requests)
  grant_upgrades(edit plan, requests)
  spec shared = plan
  if night.head_starts == true { give_head_starts(edit plan, requests) }
  plan.refine_runs()
  proof stays_at_best(shared, plan)
  proof keeps_finished_frames(shared, plan)
  plan
}

// Whatever the plan, no shot is granted fewer frames in the night that it leaves for tomorrow,
// unless the shot is too long for its work to be carried over.
pub proof fn no_review_shrinks(tonight: Plan, name: Text) {
  require tonight.renders.has(name), not is_too_long(tonight.night.shots[name])
  claim allocate(tonight.next_night()).renders.get(name) is some(tomorrow)
    and tomorrow.frames.count() >= tonight.renders[name].frames.count()

  // Tonight's version is finished tomorrow, so the shot gets it or one with as many frames.
  finished_tomorrow(tonight, name)
}

// The earliest deadline comes first, and on one day, the final deliveries. After that small
// requests go before large ones, so that more of them fit. Each is sized on an empty plan, with
// all of its work that isn't done. Names settle ties, so the input's order doesn't.
fn requests_by_urgency(night: Night, empty: Plan) -> List<Request> {
  from night
  proved require identical(empty.night, night)
  claim every name, _ in night.shots { lists(result, name) }
  claim are_shots(night, result)
  claim are_by_urgency(result)

  var requests = List<Request>()
  for name, shot in night.shots {
    costs = shot.versions().map(version => empty.quote(name, version).machine_minutes())
    smallest_minutes = costs.min() else panic("a shot has at least the version that it wants")
    requests.push(Request { name, shot, smallest_minutes })
  }

  requests.sort_by(request => {
    (request.shot.due, not request.shot.is_final, request.smallest_minutes, request.name)
  })

  requests
}

// Among equally urgent requests, artists who have nothing yet go before those who have something.
// A version that's all done already doesn't count.
fn grant_smallest_versions(edit plan: Plan, requests: [Request]) {
  proved require are_shots(plan.night, requests), are_by_urgency(requests)
  proved require every name, _ in plan.night.shots { lists(requests, name) }
  proved require plan.has_no_refund(), plan.renders.is_empty()
  claim identical(plan.night, old plan.night) and plan.has_no_refund()
  claim if (old plan).head_starts.is_empty() { plan.head_starts.is_empty() }
  claim every request in requests { has_its_minimum(plan, request.name) }

  var served_artists = Set<Text>()
  groups = requests.chunks_by(request => (request.shot.due, request.shot.is_final))
  proof ahead_is_in_earlier_group(
    requests,
    request => (request.shot.due, request.shot.is_final),
    (a, b) => is_more_urgent(a.shot, b.shot),
  )

  for done, equally_urgent in groups {
    invariant plan.has_no_refund()
    invariant every name, _ in plan.renders { has_its_finished_frames(plan, name) }
    invariant every group in groups[..done] {
      every request in group { has_its_minimum(plan, request.name) }
    }

    for round, is_first_round in [true, false] {
      invariant plan.has_no_refund()
      invariant every name, _ in plan.renders { has_its_finished_frames(plan, name) }
      invariant every group in groups[..done] {
        every request in group { has_its_minimum(plan, request.name) }
      }

      invariant round < 2 or every request in equally_urgent { has_its_minimum(plan, request.name) }

      var queues = queues_by_show(equally_urgent)
      while next_turn(plan, queues) is some(at) {
        decreases waiting_count(queues)
        invariant plan.has_no_refund()
        invariant every name, _ in plan.renders { has_its_finished_frames(plan, name) }
        invariant are_from(queues, equally_urgent)
        invariant every group in groups[..done] {
          every request in group { has_its_minimum(plan, request.name) }
        }

        invariant is_first_round or every request in equally_urgent {
          has_its_minimum(plan, request.name) or is_waiting(queues, request.name)
        }

        request = queues[at].requests.pop_front() else panic("a show with a turn has a request")
        if plan.renders.has(request.name) { continue }
        if is_first_round and served_artists.has(request.shot.artist) { continue }
        prove lists(equally_urgent, request.name)
        prove every other in requests {
          if is_more_urgent(other.shot, plan.night.shots[request.name]) {
            has_its_minimum(plan, other.name)
          }
        }

        if grant_next_step(edit plan, request.name) and plan.count_to_render(request.name) > 0 {
          served_artists.add(request.shot.artist)
        }
      }
    }
  }
}

// Each day's shots go as far as they can before the next day's get anything. A turn is one step up,
// after which the shot goes to the back of its show's queue.
fn grant_upgrades(edit plan: Plan, requests: [Request]) {
  proved require are_shots(plan.night, requests), are_by_urgency(requests)
  proved require every name, _ in plan.night.shots { lists(requests, name) }
  proved require all_have_their_minimum(plan), plan.has_no_refund()
  claim identical(plan.night, old plan.night)
  claim if (old plan).head_starts.is_empty() { plan.head_starts.is_empty() }
  claim every request in requests { plan.is_at_best(request.name) }
  claim all_have_their_minimum(plan)

  days = requests.chunks_by(request => request.shot.due)
  proof ahead_is_in_earlier_group(
    requests,
    request => request.shot.due,
    (a, b) => a.shot.due < b.shot.due,
  )

  proof day_is_in_one_group(requests)

  for done, same_day in days {
    invariant all_have_their_minimum(plan) and plan.has_no_refund()
    invariant every day in days[..done] {
      every request in day { plan.is_at_best(request.name) }
    }

    var queues = queues_by_show(same_day)
    while next_turn(plan, queues) is some(at) {
      decreases (room_to_improve(plan), waiting_count(queues))
      invariant are_from(queues, same_day) and are_by_show(queues)
      invariant every queue in queues { are_shots(plan.night, queue.requests.items()) }
      invariant all_have_their_minimum(plan) and plan.has_no_refund()
      invariant every day in days[..done] {
        every request in day { plan.is_at_best(request.name) }
      }

      invariant every request in same_day {
        plan.is_at_best(request.name) or is_waiting(queues, request.name)
      }

      prove every rival in same_day {
        plan.is_at_best(rival.name) or not has_had_less(plan, rival.shot.show, queues[at].show)
      }

      request = queues[at].requests.pop_front() else panic("a show with a turn has a request")
      prove lists(same_day, request.name)
      prove plan.night.shots[request.name].show == queues[at].show
      prove every other in requests {
        if other.shot.due == plan.night.shots[request.name].due {
          plan.is_at_best(other.name) or lists(same_day, other.name)
        }
      }

      prove every other in requests {
        if other.shot.due < plan.night.shots[request.name].due { plan.is_at_best(other.name) }
      }

      if grant_next_step(edit plan, request.name) { queues[at].requests.push_back(request) }
    }
  }
}

// Each shot has one turn. Unlike for a version, its size, its artist and its show play no part.
fn give_head_starts(edit plan: Plan, requests: [Request]) {
  proved require are_shots(plan.night, requests), plan.head_starts.is_empty()
  proved require every name, _ in plan.night.shots { lists(requests, name) }
  claim identical(plan.night, old plan.night) and identical(plan.renders, old plan.renders)
  claim every name, _ in plan.night.shots { plan.has_started_all_it_can(name) }
  claim every name: Text {
    if (old plan).is_at_best(name) { plan.is_at_best(name) }
  }

  spec before = plan
  turns = requests.sorted_by(request => (request.shot.due, not request.shot.is_final, request.name))
  prove are_shots(plan.night, turns)
  for at, request in turns {
    invariant every done in turns[..at] { plan.has_started_all_it_can(done.name) }
    invariant every name, _ in plan.head_starts { plan.has_started_all_it_can(name) }

    proof those_ahead_have_started(plan, turns, at)
    plan.give_head_start(request.name)
  }

  proof stays_at_best(before, plan)
}

// Grants the cheapest step up that fits. Returns false if none does.
fn grant_next_step(edit plan: Plan, name: Str) -> Bool {
  proved require plan.night.shots.has(name), plan.has_no_refund()
  proved require not plan.renders.has(name) or all_have_their_minimum(plan)
  proved require overtakes_nobody(plan, name)
  proved require not plan.renders.has(name) or has_least_share(plan, name)
  claim identical(plan.night, old plan.night) and plan.has_no_refund()
  claim if result {
    plan.gives_more(name, old plan) and plan.head_starts.is_empty()
  } else {
    identical(plan, old plan) and plan.is_at_best(name)
  }

  claim if result { room_to_improve(plan) < room_to_improve(old plan) }
  claim every other: Text {
    if (old plan).is_at_best(other) { plan.is_at_best(other) }
  }

  claim has_its_finished_frames(plan, name)
  claim every other: Text {
    if has_its_finished_frames(old plan, other) { has_its_finished_frames(plan, other) }
  }

  claim every other: Text {
    other == name or plan.renders.has(other) == (old plan).renders.has(other)
  }

  spec before = plan
  proof finished_steps_are_free(plan, name)
  steps = steps_by_cost(plan, name)
  for tried, version in steps {
    invariant identical(plan, before)
    invariant every step in steps[..tried] { not plan.has_room(name, step) }

    prove every other: Plan {
      if other.gives_more(name, plan) {
        plan.granted_bill(:machine) + plan.added_bill(name, version, :machine)
          <= other.granted_bill(:machine)
      }
    } by {
      had_room(plan, other, name)
    }

    if plan.grant(name, version) {
      proof cheapest_leaves_no_refund(before, plan, name, version)
      proof stays_at_best(before, plan)
      proof leaves_less_room(before, plan, name)
      proof keeps_finished_frames(before, plan)
      proof gets_finished_frames(before, plan, name, version)
      return true
    }
  }

  prove every other: Plan { not other.gives_more(name, plan) } by {
    if other.gives_more(name, plan) { had_room(plan, other, name) }
  }

  false
}

// The shot's steps up, by the machine minutes that each would add with its simulations. At the same
// cost, more frames come first, and then a finer quality. So a few fine frames that are done never
// take the place of many rough ones.
pub fn steps_by_cost(plan: Plan, name: Str) -> List<Version> {
  require plan.night.shots.has(name)
  claim every version: Version { result.has(version) == plan.is_step_up(name, version) }
  claim every j in 0..result.size {
    every i in 0..j { not is_preferred(plan, name, result[j], result[i]) }
  }

  priced =
    plan.steps_up(name).map(version => (plan.quote(name, version).machine_minutes(), version))
  prove every step in priced { step.0 == plan.added_bill(name, step.1, :machine) }
  by_cost = priced.sorted_by(((minutes, version)) => {
    frames = version.frames
    (minutes, -Int(frames.count()), -version.quality.rank, frames.first, frames.step)
  })

  prove every step in by_cost { step.0 == plan.added_bill(name, step.1, :machine) }
  by_cost.map(((_, version)) => version)
}

fn queues_by_show(requests: [Request]) -> List<ShowQueue> {
  claim every request in requests { is_waiting(result, request.name) }
  claim are_from(result, requests) and are_by_show(result)
  claim every night: Night {
    if are_shots(night, requests) {
      every queue in result { are_shots(night, queue.requests.items()) }
    }
  }

  var queues = Map<Text, ShowQueue>()
  for at, request in requests {
    invariant every done in requests[..at] {
      queues.get(done.shot.show) is some(queue) and lists(queue.requests.items(), done.name)
    }

    invariant every show, queue in queues {
      queue.show == show and every waiting in queue.requests {
        waiting.shot.show == show and any given in requests { identical(given, waiting) }
      }
    }

    show = request.shot.show
    queues.get_or_insert(show, ShowQueue { show, requests: Deque() }).requests.push_back(request)
  }

  queues.values().sorted_by(queue => queue.show)
}

// Finds the show that has used the smallest share of its budget, among those with a request left.
// Of two with equal shares, it takes the first.
fn next_turn(plan: Plan, queues: [ShowQueue]) -> Int? {
  claim if result is some(at) {
    0 <= at < queues.size and not queues[at].requests.is_empty()
  } else {
    every queue in queues { queue.requests.is_empty() }
  }

  claim if result is some(at) {
    every queue in queues {
      queue.requests.is_empty() or not has_had_less(plan, queue.show, queues[at].show)
    }
  }

  var next: (Int, Share)? = none
  for at, queue in queues {
    invariant if next is some((best, least)) {
      0 <= best < at
        and not queues[best].requests.is_empty()
        and least == share_of(plan, queues[best].show)
        and every seen in queues[..at] {
          seen.requests.is_empty() or not has_had_less(plan, seen.show, queues[best].show)
        }
    } else {
      every seen in queues[..at] { seen.requests.is_empty() }
    }

    if queue.requests.is_empty() { continue }
    share = share_of(plan, queue.show)
    if next is some((_, least)) and not share.is_below(least) { continue }
    next = (at, share)
  }

  (try next).0
}

// A fraction, kept exact so that equal shares tie.
data Share { used: Minutes, budget: Minutes }

// A show with no budget can't have used any, so its share is 0 of 1.
fn share_of(plan: Plan, show: Str) -> Share {
  Share {
    used: plan.used_by_grants(:budget(show)),
    budget: max(plan.night.available(:budget(show)), 1),
  }
}

fn Share.is_below(self, other: Share) -> Bool { @used * other.budget < other.used * @budget }

spec fn all_have_their_minimum(plan: Plan) -> Bool {
  every name, _ in plan.night.shots { has_its_minimum(plan, name) }
}

// What a shot is owed before anyone is upgraded: some version, if there's any way to give it one,
// and as many frames as any version that's finished.
spec fn has_its_minimum(plan: Plan, name: Str) -> Bool {
  (plan.renders.has(name) or plan.is_at_best(name)) and has_its_finished_frames(plan, name)
}

// A first version waits for those of more urgent shots, and an upgrade waits for all the upgrades
// of shots that are due sooner.
spec fn overtakes_nobody(plan: Plan, name: Str) -> Bool {
  shot = plan.night.shots.get(name) else return false
  every other, rival in plan.night.shots {
    if plan.renders.has(name) {
      if rival.due < shot.due { plan.is_at_best(other) }
    } else {
      if is_more_urgent(rival, shot) { has_its_minimum(plan, other) }
    }
  }
}

// Of the shots that are due that day and could be given more, none is in a show that has had less.
spec fn has_least_share(plan: Plan, name: Str) -> Bool {
  shot = plan.night.shots.get(name) else return false
  every other, rival in plan.night.shots {
    if rival.due == shot.due and has_had_less(plan, rival.show, shot.show) {
      plan.is_at_best(other)
    }
  }
}

// The show has used a smaller share of its budget than the other has.
spec fn has_had_less(plan: Plan, show: Str, other: Str) -> Bool {
  opaque
  plan.granted_bill(:budget(show)) * max(plan.night.available(:budget(other)), 1)
    < plan.granted_bill(:budget(other)) * max(plan.night.available(:budget(show)), 1)
}

spec fn is_more_urgent(shot: Shot, other: Shot) -> Bool {
  shot.due < other.due or (shot.due == other.due and shot.is_final and not other.is_final)
}

spec fn starts_ahead_of_nobody(plan: Plan, name: Str) -> Bool {
  shot = plan.night.shots.get(name) else return false
  every other, rival in plan.night.shots {
    if starts_first(other, rival, name, shot) { plan.has_started_all_it_can(other) }
  }
}

// Earlier deadlines start first, then finals before reviews, and then it goes by name.
spec fn starts_first(name: Str, shot: Shot, other: Str, rival: Shot) -> Bool {
  is_more_urgent(shot, rival) or (not is_more_urgent(rival, shot) and name < other)
}

spec fn are_in_starting_order(turns: [Request]) -> Bool {
  every j in 0..turns.size {
    every i in 0..j {
      not starts_first(turns[j].name, turns[j].shot, turns[i].name, turns[i].shot)
    }
  }
}

// No plan could give the shot more than it has in fewer machine minutes than this version would.
spec fn is_cheapest(plan: Plan, name: Str, version: Version) -> Bool {
  every other: Plan {
    if other.gives_more(name, plan) {
      plan.granted_bill(:machine) + plan.added_bill(name, version, :machine)
        <= other.granted_bill(:machine)
    }
  }
}

spec fn wins_its_ties(plan: Plan, name: Str, version: Version) -> Bool {
  every other: Version {
    if plan.is_step_up(name, other) and plan.has_room(name, other) {
      not is_preferred(plan, name, other, version)
    }
  }
}

// The version adds fewer machine minutes than the other. Or it adds as many, and has more frames,
// or has as many of those too, and is finer.
pub spec fn is_preferred(plan: Plan, name: Str, version: Version, other: Version) -> Bool {
  cost = plan.added_bill(name, version, :machine)
  other_cost = plan.added_bill(name, other, :machine)
  if cost != other_cost { return cost < other_cost }
  if version.frames.count() != other.frames.count() {
    return version.frames.count() > other.frames.count()
  }

  Int(version.quality) > Int(other.quality)
}

spec fn has_its_finished_frames(plan: Plan, name: Str) -> Bool {
  opaque
  every version: Version {
    if is_finished(plan.night, name, version) {
      plan.renders.get(name) is some(granted) and granted.frames.count() >= version.frames.count()
    }
  }
}

// The shot offers this version, and it needs no frame rendered and no simulation run.
spec fn is_finished(night: Night, name: Str, version: Version) -> Bool {
  night.shots.get(name) is some(shot)
    and offers(shot, version)
    and left_count(night, shot, version) == 0
    and are_saved(night, shot.needs, version.quality)
}

// A number that each grant makes smaller, so the upgrades come to an end.
spec fn room_to_improve(plan: Plan) -> Int {
  opaque

  claim result >= 0

  plan.night.shots.keys().sum(name => room_above(plan.renders.get(name)))
}

// No version has as many frames, added to its quality, as a shot with nothing has room for.
spec fn room_above(granted: Version?) -> Int {
  claim result >= 0

  2 * max_frame
    - if granted is some(version) { version.frames.count() + Int(version.quality) } else { 0 }
}

spec fn waiting_count(queues: [ShowQueue]) -> Int { queues.sum(queue => queue.requests.size) }

spec fn are_shots(night: Night, requests: [Request]) -> Bool {
  every request in requests {
    night.shots.get(request.name) is some(shot) and identical(shot, request.shot)
  }
}

spec fn are_by_urgency(requests: [Request]) -> Bool {
  every j in 0..requests.size {
    every i in 0..j { not is_more_urgent(requests[j].shot, requests[i].shot) }
  }
}

spec fn are_from(queues: [ShowQueue], requests: [Request]) -> Bool {
  every queue in queues {
    every request in queue.requests { lists(requests, request.name) }
  }
}

spec fn are_by_show(queues: [ShowQueue]) -> Bool {
  every queue in queues {
    every request in queue.requests { request.shot.show == queue.show }
  }
}

spec fn lists(requests: [Request], name: Str) -> Bool {
  any request in requests { request.name == name }
}

spec fn is_waiting(queues: [ShowQueue], name: Str) -> Bool {
  any queue in queues { lists(queue.requests.items(), name) }
}
