// The lemmas behind the allocator's claims.
part of allocator

// If a sorted list is cut into groups of equals, whoever is ahead is in an earlier group.
proof fn ahead_is_in_earlier_group<K: Equal + Exact>(
  requests: [Request],
  key: fn(Request) -> K,
  is_ahead: fn(Request, Request) -> Bool,
) {
  require every j in 0..requests.size {
    every i in 0..j { not is_ahead(requests[j], requests[i]) }
  }

  require every a in requests {
    every b in requests { key(a) != key(b) or not is_ahead(a, b) }
  }

  decreases requests.size

  spec groups = requests.chunks_by(key)
  claim every j in 0..groups.size {
    every request in groups[j] {
      every other in requests {
        if is_ahead(other, request) {
          any i in 0..j { lists(groups[i], other.name) }
        }
      }
    }
  }

  if requests.size > 0 {
    size = groups[0].size
    rest = requests[size..]
    ahead_is_in_earlier_group(rest, key, is_ahead)
    prove identical(groups, [requests[..size]] + rest.chunks_by(key))
    prove every i in 0..size { key(requests[i]) == key(requests[0]) }
    prove every i in 0..size {
      every j in 0..requests.size { not is_ahead(requests[j], requests[i]) }
    }

    prove every j in 1..groups.size { identical(groups[j], rest.chunks_by(key)[j - 1]) }
    prove every at in 0..requests.size {
      if at < size {
        lists(groups[0], requests[at].name)
      } else {
        identical(requests[at], rest[at - size])
      }
    }
  }
}
