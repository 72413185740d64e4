part of naming

// Whether `closure` closes just the named links and `others`.
pub spec fn is_union(closure: [Bool], others: [Bool], named: [Bool]) -> Bool {
  closure.size == named.size
    and others.size == named.size
    and every at in 0..named.size { closure[at] == (others[at] or named[at]) }
}

spec fn with_named(others: [Bool], named: [Bool]) -> List<Bool> {
  range_list(0, named.size).map(at => others.get(at) == true or named.get(at) == true)
}

pub spec fn without_named(closure: [Bool], named: [Bool]) -> List<Bool> {
  range_list(0, named.size).map(at => closure.get(at) == true and named.get(at) != true)
}

pub proof fn valves_add_up(closure: [Bool], others: [Bool], named: [Bool]) {
  require is_union(closure, others, named)

  spec total = others.count(is_closed => is_closed) + named.count(is_named => is_named)

  claim closure.count(is_closed => is_closed) <= total
  claim if every at in 0..named.size { not (others[at] and named[at]) } {
    closure.count(is_closed => is_closed) == total
  }

  decreases named.size

  if named.size > 0 {
    last = named.size - 1
    valves_add_up(closure[..last], others[..last], named[..last])
  }
}

proof fn severing_keeps_paths(
  network: Network,
  severed: Network,
  named: [Bool],
  closure: [Bool],
  others: [Bool],
  starts: [Int],
) {
  require is_severed(severed, network, named), is_union(closure, others, named)
  require every start in starts { 0 <= start < network.place_count }
  claim every place in 0..network.place_count {
    supply.has_path(severed.links, others, starts, place)
      == supply.has_path(network.links, closure, starts, place)
  }

  places = range_list(0, network.place_count)
  in_whole = places.map(place => supply.has_path(network.links, closure, starts, place))
  in_severed = places.map(place => supply.has_path(severed.links, others, starts, place))
  supply.open_links_agree(network.links, closure, starts)
  supply.open_links_agree(severed.links, others, starts)
  supply.paths_stay_inside(severed.links, others, starts, in_whole)
  supply.paths_stay_inside(network.links, closure, starts, in_severed)
}

// Closing `others` in the severed network does just what closing the named valves with them does.
pub proof fn severing_keeps_gas(
  network: Network,
  severed: Network,
  damage: Size,
  named: [Bool],
  closure: [Bool],
  others: [Bool],
) {
  require is_severed(severed, network, named),
    is_union(closure, others, named),
    damage < network.place_count
  claim every place in 0..network.place_count {
    supply.has_gas(severed, others, place) == supply.has_gas(network, closure, place)
  }

  claim obstacles.is_safe(severed, damage, others) == obstacles.is_safe(network, damage, closure)
  claim supply.meters_without_gas(severed, others) == supply.meters_without_gas(network, closure)

  starts = network.sources.map(source => Int(source.place))
  severing_keeps_paths(network, severed, named, closure, others, starts)
}

proof fn severing_keeps_shutoffs(
  network: Network,
  severed: Network,
  damage: Size,
  named: [Bool],
  can_close: [Bool],
  can_close_others: [Bool],
) {
  require is_severed(severed, network, named),
    is_union(can_close, can_close_others, named),
    damage < network.place_count
  claim can_shut_off(network, damage, named, can_close)
    == obstacles.can_shut_off(severed, damage, can_close_others)

  prove every closure: List<Bool> {
    if is_shutoff(network, damage, named, can_close, closure) {
      obstacles.can_shut_off(severed, damage, can_close_others)
    }
  } by {
    others = without_named(closure, named)
    severing_keeps_gas(network, severed, damage, named, closure, others)
  }

  prove every others: List<Bool> {
    if obstacles.closes_only(others, can_close_others)
        and obstacles.is_safe(severed, damage, others) {
      can_shut_off(network, damage, named, can_close)
    }
  } by {
    closure = with_named(others, named)
    severing_keeps_gas(network, severed, damage, named, closure, others)
  }
}

proof fn severing_keeps_obstacles(
  network: Network,
  severed: Network,
  damage: Size,
  named: [Bool],
  place: Int,
) {
  require is_severed(severed, network, named),
    damage < network.place_count,
    0 <= place < network.place_count
  claim is_in_the_way(network, damage, named, place)
    == obstacles.is_in_the_way(severed, damage, network.operable(), place)

  prove every others: List<Bool> {
    if obstacles.closes_only(others, network.operable()) {
      obstacles.is_served(severed, damage, others, place)
        == obstacles.is_served(network, damage, with_named(others, named), place)
    }
  } by {
    severing_keeps_gas(network, severed, damage, named, with_named(others, named), others)
    severing_keeps_paths(network, severed, named, with_named(others, named), others, [damage])
  }
}

// A plan cuts off those whom the named valves do, and then those whom its others do.
proof fn outages_add_up(
  network: Network,
  severed: Network,
  damage: Size,
  named: [Bool],
  closure: [Bool],
  others: [Bool],
) {
  require is_severed(severed, network, named),
    is_union(closure, others, named),
    damage < network.place_count
  claim supply.outage(network, closure)
    == supply.outage(network, named) + supply.outage(severed, others)

  severing_keeps_gas(network, severed, damage, named, closure, others)
  severing_keeps_gas(network, severed, damage, named, named, severed.all_open())
  supply.closing_adds_no_gas(network, named)
  supply.closing_adds_no_gas(severed, others)
}

proof fn smallest_outages_add_up(
  network: Network,
  severed: Network,
  damage: Size,
  named: [Bool],
  meters: Int,
) {
  require is_severed(severed, network, named), damage < network.place_count
  require includes(network.operable(), named)
  require obstacles.is_smallest_outage(severed, damage, network.operable(), meters)
  claim is_smallest_outage(network, damage, named, supply.outage(network, named) + meters)

  total = supply.outage(network, named) + meters
  prove every closure: List<Bool> {
    if is_shutoff(network, damage, named, network.operable(), closure) {
      supply.outage(network, closure) >= total
    }
  } by {
    others = without_named(closure, named)
    severing_keeps_gas(network, severed, damage, named, closure, others)
    outages_add_up(network, severed, damage, named, closure, others)
  }

  prove every others: List<Bool> {
    if obstacles.closes_only(others, network.operable())
        and obstacles.is_safe(severed, damage, others)
        and supply.outage(severed, others) == meters {
      is_smallest_outage(network, damage, named, total)
    }
  } by {
    closure = with_named(others, named)
    severing_keeps_gas(network, severed, damage, named, closure, others)
    outages_add_up(network, severed, damage, named, closure, others)
  }
}
