// The valves that the planner names for the plan to close. `named` is a flag for each link.
//
// The rest of the plan is a shutoff of the severed network, in which the named links lead nowhere.
import ./network { Link, Network, Valve }
import ./obstacles { Obstacle, Survey }
import ./repairs { Repairs }
import ./supply

part proofs/naming

pub data UnknownValve { name: Text }

pub spec fn includes(closure: [Bool], named: [Bool]) -> Bool {
  closure.size == named.size and every at in 0..named.size { closure[at] or not named[at] }
}

pub spec fn is_shutoff(
  network: Network,
  damage: Int,
  named: [Bool],
  can_close: [Bool],
  closure: [Bool],
) -> Bool {
  includes(closure, named)
    and obstacles.closes_only(closure, can_close)
    and obstacles.is_safe(network, damage, closure)
}

// Whether there's a safe way to close some of these links that closes all the named ones.
pub spec fn can_shut_off(network: Network, damage: Int, named: [Bool], can_close: [Bool]) -> Bool {
  any closure: List<Bool> { is_shutoff(network, damage, named, can_close, closure) }
}

// Whether every name is a valve's, and just those valves are flagged.
pub spec fn flags_just(network: Network, names: [Text], named: [Bool]) -> Bool {
  are_valves(network, names)
    and named.size == network.links.size
    and every at, link in network.links {
      named[at] == (link.valve is some(valve) and names.has(valve.name))
    }
}

spec fn are_valves(network: Network, names: [Text]) -> Bool {
  every name in names {
    any link in network.links { link.valve is some(valve) and valve.name == name }
  }
}

// Flags the links whose valves have these names. It fails with the first name that no valve has.
pub fn look_up(network: Network, names: [Text]) -> List<Bool> {
  claim succeeds == are_valves(network, names)
  claim if succeeds { flags_just(network, names, result) }

  wanted = Set.of(names)
  named = network.links.map(link => link.valve is some(valve) and wanted.has(valve.name))
  found = Set.of(network.valves_in(named).map(valve => valve.name))
  for name in names {
    if not found.has(name) { fail UnknownValve { name } }
  }

  named
}

pub spec fn is_severed(severed: Network, network: Network, named: [Bool]) -> Bool {
  severed.place_count == network.place_count
    and identical(severed.sources, network.sources)
    and identical(severed.customers, network.customers)
    and severed.links.size == network.links.size
    and named.size == network.links.size
    and every at, link in network.links {
      severed.links[at].from == link.from
        and severed.links[at].to == (if named[at] { link.from } else { link.to })
        and identical(severed.links[at].valve, link.valve)
    }
}

// The network with the named valves shut for good. Each of their links is bent back to its start,
// so that every link keeps its number.
pub fn sever(network: Network, named: [Bool]) -> Network {
  require named.size == network.links.size
  claim is_severed(result, network, named)

  links = List.filled_by(named.size, at => {
    link = network.links[at]
    Link { ..link, to: if named[at] { link.from } else { link.to } }
  })

  // allow(slow-guard): the places are checked once, for the whole network.
  Network { ..network, links }
}

// A flag for each link that's flagged in either list.
pub fn union(flags: [Bool], others: [Bool]) -> List<Bool> {
  require flags.size == others.size
  claim is_union(result, flags, others)

  List.filled_by(flags.size, at => flags[at] or others[at])
}

pub spec fn is_smallest_outage(network: Network, damage: Int, named: [Bool], meters: Int) -> Bool {
  (any closure: List<Bool> {
    is_shutoff(network, damage, named, network.operable(), closure)
      and supply.outage(network, closure) == meters
  })
    and every closure: List<Bool> {
      if is_shutoff(network, damage, named, network.operable(), closure) {
        supply.outage(network, closure) >= meters
      }
    }
}

// Why no acceptable plan has all the named valves. The stuck ones are taken as closed in finding
// who is in the way, so that nobody repairs one only to be refused again.
pub data Conflict { stuck: List<Valve>, in_the_way: List<Obstacle>, repairs: Repairs }

// Whether a place is without gas or open to the damage, whichever working valves are closed along
// with the named ones.
spec fn is_in_the_way(network: Network, damage: Int, named: [Bool], place: Int) -> Bool {
  every others: List<Bool> {
    if obstacles.closes_only(others, network.operable()) {
      not obstacles.is_served(network, damage, with_named(others, named), place)
    }
  }
}

// Whether a conflict has just the named valves that are stuck, and just those who are in the way.
pub spec fn names_all(network: Network, damage: Int, named: [Bool], conflict: Conflict) -> Bool {
  is_stuck = range_list(0, named.size)
    .map(at => named.get(at) == true and network.operable().get(at) != true)
  sources = network.sources.filter(source => is_in_the_way(network, damage, named, source.place))
  customers = network.customers.filter(
    customer => customer.is_protected and is_in_the_way(network, damage, named, customer.place)
  )

  network.lists_flagged(is_stuck, conflict.stuck)
    and conflict.in_the_way.size == sources.size + customers.size
    and (every at, source in sources { conflict.in_the_way[at].name == source.name })
    and every at, customer in customers {
      conflict.in_the_way[sources.size + at].name == customer.name
    }
}

// Whether "would make a shutoff possible" is said just when the repairs allow the named valves.
pub spec fn raises_no_false_hope(
  network: Network,
  damage: Int,
  named: [Bool],
  advice: Repairs,
) -> Bool {
  network.lists_flagged(advice.is_repaired, advice.valves)
    and advice.still_in_the_way.is_empty()
      == can_shut_off(network, damage, named, repairs.working_after(network, advice.is_repaired))
}

// What the named valves leave possible. The outage is the smallest of the plans that have them all.
pub type Prospect = possible(smallest_outage: Int) | conflict(Conflict)

pub fn assess(network: Network, severed: Network, damage: Size, named: [Bool]) -> Prospect {
  require damage < network.place_count
  proved require is_severed(severed, network, named)
  claim (result is :possible(_)) == can_shut_off(network, damage, named, network.operable())
  claim if result is :possible(meters) { is_smallest_outage(network, damage, named, meters) }
  claim if result is :conflict(conflict) { conflict.stuck.size + conflict.in_the_way.size > 0 }
  claim if result is :conflict(conflict) { names_all(network, damage, named, conflict) }
  claim if result is :conflict(conflict) {
    raises_no_false_hope(network, damage, named, conflict.repairs)
  }

  is_operable = network.operable()
  is_stuck = List.filled_by(named.size, at => named[at] and not is_operable[at])
  Survey { in_the_way, smallest_outage } = obstacles.survey(severed, damage, is_operable)
  prove if not is_stuck.has(true) {
    in_the_way.is_empty() == can_shut_off(network, damage, named, is_operable)
  } by {
    severing_keeps_shutoffs(network, severed, damage, named, is_operable, is_operable)
  }

  if in_the_way.is_empty() and not is_stuck.has(true) {
    proof smallest_outages_add_up(network, severed, damage, named, smallest_outage)
    return :possible(outage_of_named(network, named) + smallest_outage)
  }

  others = repairs.find(severed, damage)
  is_repaired = union(others.is_repaired, is_stuck)
  valves = network.valves_in(is_repaired)
  proof severing_keeps_shutoffs(
    network,
    severed,
    damage,
    named,
    repairs.working_after(network, is_repaired),
    repairs.working_after(severed, others.is_repaired),
  )
  prove every place in 0..network.place_count {
    is_in_the_way(network, damage, named, place)
      == obstacles.is_in_the_way(severed, damage, is_operable, place)
  } by {
    severing_keeps_obstacles(network, severed, damage, named, place)
  }

  :conflict(Conflict {
    stuck: network.valves_in(is_stuck),
    in_the_way: in_the_way.map(blamed_on_named),
    repairs: Repairs {
      is_repaired,
      valves,
      still_in_the_way: others.still_in_the_way.map(blamed_on_named),
    },
  })
}

// The meters that the named valves cut off by themselves. To the severed network, they never had
// gas.
fn outage_of_named(network: Network, named: [Bool]) -> Int {
  require named.size == network.links.size
  claim result == supply.outage(network, named)

  had_gas = supply.supplied(network, network.all_open())
  supply.meters_cut_off(network, had_gas, supply.supplied(network, named))
}

// Restates an obstacle of the severed network, which the whole network didn't have.
fn blamed_on_named(obstacle: Obstacle) -> Obstacle {
  Obstacle {
    ..obstacle,
    cause: match obstacle.cause {
      :never_supplied => :cut_off_by_named
      :fed_through_zone => :rerouted_by_named
      else => obstacle.cause
    },
  }
}
