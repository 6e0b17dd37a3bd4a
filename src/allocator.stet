// The library's entry point. It decides who is served next, and the plan decides what's allowed.
import ./night { Night, Shot, Version }
import ./plan { Plan, shot_named }
import ./validation { is_valid }

data Request { name: Str, shot: read Shot, smallest_minutes: Int }

// The requests of one show that are waiting for a turn.
data ShowQueue { show: Str, requests: Deque<Request> }

// Gives the shots their smallest versions, and then spends what's left on upgrades. Fails if the
// night isn't valid.
pub fn allocate(night: Night) -> Plan {
  claim succeeds == is_valid(night)
  claim if succeeds { identical(result.night, night) }

  var plan = Plan(night)
  requests = requests_by_urgency(night, plan)
  grant_smallest_versions(edit plan, requests)
  grant_upgrades(edit plan, requests)
  plan
}

// The earliest deadline comes first, and on one day, the final deliveries. After that small
// requests go before large ones, so that more of them fit. Names settle ties, so the input's order
// doesn't.
fn requests_by_urgency(night: Night, empty: Plan) -> List<Request> {
  from night

  var requests = List<Request>()
  for name, shot in night.shots {
    costs = shot.versions().map(version => empty.quote(name, version).machine_minutes())
    smallest_minutes = costs.min() else panic("a shot has at least the version that it wants")
    requests.push(Request { name, shot, smallest_minutes })
  }

  requests.sort_by(request => {
    (request.shot.due, not request.shot.is_final, request.smallest_minutes, request.name)
  })

  requests
}

// Among equally urgent requests, artists who have nothing yet go before those who have something.
fn grant_smallest_versions(edit plan: Plan, requests: [Request]) {
  var served_artists = Set<Text>()
  for equally_urgent in requests.chunks_by(request => (request.shot.due, request.shot.is_final)) {
    for is_first_round in [true, false] {
      var queues = queues_by_show(equally_urgent)
      while next_turn(plan, queues) is some(at) {
        request = queues[at].requests.pop_front() else panic("a show with a turn has a request")
        if plan.renders.has(request.name) { continue }
        if is_first_round and served_artists.has(request.shot.artist) { continue }
        if grant_next_step(edit plan, request.name) { served_artists.add(request.shot.artist) }
      }
    }
  }
}

// Each day's shots go as far as they can before the next day's get anything. A turn is one step up,
// after which the shot goes to the back of its show's queue.
fn grant_upgrades(edit plan: Plan, requests: [Request]) {
  for same_day in requests.chunks_by(request => request.shot.due) {
    var queues = queues_by_show(same_day)
    while next_turn(plan, queues) is some(at) {
      request = queues[at].requests.pop_front() else panic("a show with a turn has a request")
      if grant_next_step(edit plan, request.name) { queues[at].requests.push_back(request) }
    }
  }
}

// Grants the cheapest step up that fits. Returns false if none does.
fn grant_next_step(edit plan: Plan, name: Str) -> Bool {
  for version in steps_by_cost(plan, name) {
    if plan.grant(name, version) { return true }
  }

  false
}

// The shot's steps up, by the machine minutes that each would add with its simulations. At the same
// cost, the better version comes first.
pub fn steps_by_cost(plan: Plan, name: Str) -> List<Version> {
  priced =
    plan.steps_up(name).map(version => (plan.quote(name, version).machine_minutes(), version))
  by_cost = priced.sorted_by(((minutes, version)) => {
    frames = version.frames
    (minutes, -version.quality.rank, -Int(frames.count()), frames.first, frames.step)
  })

  by_cost.map(((_, version)) => version)
}

fn queues_by_show(requests: [Request]) -> List<ShowQueue> {
  var queues = Map<Text, ShowQueue>()
  for request in requests {
    show = request.shot.show
    queues.get_or_insert(show, ShowQueue { show, requests: Deque() }).requests.push_back(request)
  }

  queues.values().sorted_by(queue => queue.show)
}

// Finds the show that has used the smallest share of its budget, among those with a request left.
// Of two with equal shares, it takes the first.
fn next_turn(plan: Plan, queues: [ShowQueue]) -> Int? {
  var next: (Int, Share)? = none
  for at, queue in queues {
    if queue.requests.is_empty() { continue }
    share = share_of(plan, queue.show)
    if next is some((_, least)) and not share.is_below(least) { continue }
    next = (at, share)
  }

  (try next).0
}

// A fraction, kept exact so that equal shares tie.
data Share { used: Int, budget: Int }

// A show with no budget can't have used any, so its share is 0 of 1.
fn share_of(plan: Plan, show: Str) -> Share {
  Share { used: plan.used(:budget(show)), budget: max(plan.night.available(:budget(show)), 1) }
}

fn Share.is_below(self, other: Share) -> Bool { @used * other.budget < other.used * @budget }
