// Adds up the minutes that work takes from each of a night's limits.
import ./night { Limit }

// Minutes for each limit. One that isn't listed has 0.
pub type Charges = Map<Limit, Int>

// Charges the machines, each license and the show's budget, in that order.
pub fn charge(edit charges: Charges, show: Str, licenses: Set<Text>, minutes: Int) {
  proved require every limit: Limit { fits_an_int(amount(charges, limit) + minutes) }
  claim every limit: Limit {
    amount(charges, limit)
      == amount(old charges, limit) + if draws_on(limit, show, licenses) { minutes } else { 0 }
  }

  add(edit charges, :machine, minutes)
  for license in licenses {
    invariant every limit: Limit {
      is_done = limit is :machine
        or (limit is :license(name) and licenses.has(name) and not _rest.has(name))
      amount(charges, limit) == amount(old charges, limit) + if is_done { minutes } else { 0 }
    }

    add(edit charges, :license(license), minutes)
  }

  add(edit charges, :budget(show), minutes)
}

pub fn add_all(edit charges: Charges, more: Charges) {
  proved require every limit: Limit { fits_an_int(amount(charges, limit) + amount(more, limit)) }
  claim every limit: Limit {
    amount(charges, limit) == amount(old charges, limit) + amount(more, limit)
  }

  for limit, minutes in more { add(edit charges, limit, minutes) }
}

fn add(edit charges: Charges, limit: Limit, minutes: Int) {
  proved require fits_an_int(amount(charges, limit) + minutes)
  claim every other: Limit {
    amount(charges, other) == amount(old charges, other) + if other == limit { minutes } else { 0 }
  }

  charges.get_or_insert(limit, 0) += minutes
}

// The rest defines the terms that claims use.

pub spec fn amount(charges: Charges, limit: Limit) -> Int { charges.get(limit) else 0 }

pub spec fn draws_on(limit: Limit, show: Str, licenses: Set<Text>) -> Bool {
  match limit {
    :machine => true
    :license(name) => licenses.has(name)
    :budget(name) => name == show
  }
}

spec fn fits_an_int(number: Int) -> Bool { Int.min_value() <= number <= Int.max_value() }
