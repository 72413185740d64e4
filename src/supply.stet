// Works out where gas can go. A closure is a flag for each link, which is set if it's closed.
import ./network { Link, Network }

part proofs/supply

pub spec data Steps { count: Int }

// Whether a path of at most `steps` open links leads from one of `starts` to `place`.
pub spec fn is_within(
  links: [Link],
  closure: [Bool],
  starts: [Int],
  place: Int,
  steps: Int,
) -> Bool {
  decreases steps

  if starts.has(place) { return true }
  steps > 0 and any at, link in links {
    closure.get(at) != true
      and ((link.to == place and is_within(links, closure, starts, link.from, steps - 1))
        or (link.from == place and is_within(links, closure, starts, link.to, steps - 1)))
  }
}

pub spec fn has_path(links: [Link], closure: [Bool], starts: [Int], place: Int) -> Bool {
  any steps: Steps { is_within(links, closure, starts, place, steps.count) }
}

pub spec fn has_gas(network: Network, closure: [Bool], place: Int) -> Bool {
  has_path(network.links, closure, network.sources.map(source => Int(source.place)), place)
}

// The meters of the customers who had gas before a closure, and have none after it.
pub spec fn outage(network: Network, closure: [Bool]) -> Int {
  network.customers.sum(
    customer => if has_gas(network, network.all_open(), customer.place)
        and not has_gas(network, closure, customer.place) {
      Int(customer.meters)
    } else {
      0
    }
  )
}

// The same, but counting those who never had gas too, as the search does.
pub spec fn meters_without_gas(network: Network, closure: [Bool]) -> Int {
  network.customers.sum(customer => if has_gas(network, closure, customer.place) {
    0
  } else {
    Int(customer.meters)
  })
}

// The meters of the customers whose places had gas and have none now.
pub fn meters_cut_off(network: Network, had_gas: [Bool], has_gas: [Bool]) -> Int {
  require had_gas.size == network.place_count, has_gas.size == network.place_count

  network.customers.sum(customer => if had_gas[customer.place] and not has_gas[customer.place] {
    Int(customer.meters)
  } else {
    0
  })
}

// A flag for each place, which is set if an open path leads there from a source.
pub fn supplied(network: Network, closure: [Bool]) -> List<Bool> {
  require closure.size == network.links.size
  claim result.size == network.place_count
  claim every place in 0..network.place_count { result[place] == has_gas(network, closure, place) }

  reached(network, closure, network.sources.map(source => Int(source.place)))
}

// A flag for each place, which is set if an open path leads there from one of `starts`.
pub fn reached(network: Network, closure: [Bool], starts: [Int]) -> List<Bool> {
  require closure.size == network.links.size
  require starts.all(start => 0 <= start < network.place_count)
  claim result.size == network.place_count
  claim every place in 0..network.place_count {
    result[place] == has_path(network.links, closure, starts, place)
  }

  spec links = network.links
  neighbors = open_neighbors(network, closure)
  var is_reached = List.filled(network.place_count, false), pending = List<Int>()
  for start in starts {
    is_reached[start] = true
    pending.push(start)
  }

  var done = 0
  while done < pending.size {
    invariant every place in pending {
      0 <= place < is_reached.size and has_path(links, closure, starts, place)
    }

    invariant every place in pending { is_reached[place] }

    // Once every place is done, this shows that no open link leads out of those that were reached.
    invariant every i in 0..done {
      every next in neighbors[pending[i]] { is_reached[next] }
    }

    place = pending[done]
    for at, next in neighbors[place] {
      invariant every each in 0..is_reached.size {
        if is_reached[each] { pending.has(each) }
      }

      invariant every i in 0..done {
        every each in neighbors[pending[i]] { is_reached[each] }
      }

      invariant every each in neighbors[place][..at] { is_reached[each] }

      if is_reached[next] { continue }
      proof path_extends(links, closure, starts, place, next)
      is_reached[next] = true
      pending.push(next)
    }

    done += 1
  }

  proof paths_stay_inside(links, closure, starts, is_reached)
  is_reached
}

// For each place, the places that are one open link away.
fn open_neighbors(network: Network, closure: [Bool]) -> List<List<Size>> {
  require closure.size == network.links.size
  claim result.size == network.place_count
  claim every place in 0..result.size {
    every next in result[place] {
      next < result.size and are_adjacent(network.links, closure, place, next)
    }
  }

  claim every at, link in network.links {
    closure[at] or (result[link.from].has(link.to) and result[link.to].has(link.from))
  }

  var neighbors = List.filled(network.place_count, List<Size>())
  for at, link in network.links {
    if closure[at] { continue }
    neighbors[link.from].push(link.to)
    neighbors[link.to].push(link.from)
  }

  neighbors
}
