// The valves that the planner names for the plan to close. `named` is a flag for each link.
//
// The rest of the plan is a shutoff of the severed network, in which the named links lead nowhere.
import ./network { Link, Network, Valve }
import ./obstacles { Obstacle }
import ./repairs { Repairs }
import ./supply

pub data UnknownValve { name: Text }

pub spec fn includes(closure: [Bool], named: [Bool]) -> Bool {
  closure.size == named.size and every at in 0..named.size { closure[at] or not named[at] }
}

// Whether every name is a valve's, and just those valves are flagged.
pub spec fn flags_just(network: Network, names: [Text], named: [Bool]) -> Bool {
  are_valves(network, names)
    and named.size == network.links.size
    and every at, link in network.links {
      named[at] == (link.valve is some(valve) and names.has(valve.name))
    }
}

spec fn are_valves(network: Network, names: [Text]) -> Bool {
  every name in names {
    any link in network.links { link.valve is some(valve) and valve.name == name }
  }
}

// Flags the links whose valves have these names. It fails with the first name that no valve has.
pub fn look_up(network: Network, names: [Text]) -> List<Bool> {
  claim succeeds == are_valves(network, names)
  claim if succeeds { flags_just(network, names, result) }

  wanted = Set.of(names)
  named = network.links.map(link => link.valve is some(valve) and wanted.has(valve.name))
  found = Set.of(network.valves_in(named).map(valve => valve.name))
  for name in names {
    if not found.has(name) { fail UnknownValve { name } }
  }

  named
}

// The network with the named valves shut for good. Each of their links is bent back to its start,
// so that every link keeps its number.
pub fn severed(network: Network, named: [Bool]) -> Network {
  require named.size == network.links.size

  links = List.filled_by(named.size, at => {
    link = network.links[at]
    Link { ..link, to: if named[at] { link.from } else { link.to } }
  })

  // allow(slow-guard): the places are checked once, for the whole network.
  Network { ..network, links }
}

// A flag for each link that's flagged in either list.
pub fn union(flags: [Bool], others: [Bool]) -> List<Bool> {
  require flags.size == others.size

  List.filled_by(flags.size, at => flags[at] or others[at])
}

// The smallest outage of the plans that have all the named valves, if there are any such plans.
pub fn smallest_outage(network: Network, rest: Network, damage: Size) -> Int {
  require damage < rest.place_count

  had_gas = supply.supplied(network, network.all_open())
  has_gas = supply.supplied(rest, rest.all_open())
  lost_already = network.customers.sum(
    customer => if had_gas[customer.place] and not has_gas[customer.place] {
      Int(customer.meters)
    } else {
      0
    }
  )
  lost_already + obstacles.survey(rest, damage, rest.operable()).smallest_outage
}

// Why no acceptable plan has all the named valves. The stuck ones are taken as closed in finding
// who is in the way, so that nobody repairs one only to be refused again.
pub data Conflict { stuck: List<Valve>, in_the_way: List<Obstacle>, repairs: Repairs }

// Returns none if some acceptable plan has all the named valves. `rest` is the severed network.
pub fn find_conflict(rest: Network, damage: Size, named: [Bool]) -> Conflict? {
  require damage < rest.place_count, named.size == rest.links.size

  is_operable = rest.operable()
  is_stuck = List.filled_by(named.size, at => named[at] and not is_operable[at])
  in_the_way = obstacles.survey(rest, damage, is_operable).in_the_way
  if in_the_way.is_empty() and not is_stuck.has(true) { return none }

  others = repairs.find(rest, damage)
  is_repaired = union(others.is_repaired, is_stuck)
  Conflict {
    stuck: rest.valves_in(is_stuck),
    in_the_way: in_the_way.map(blamed_on_named),
    repairs: Repairs {
      is_repaired,
      valves: rest.valves_in(is_repaired),
      still_in_the_way: others.still_in_the_way.map(blamed_on_named),
    },
  }
}

// Restates an obstacle of the severed network, which the whole network didn't have.
fn blamed_on_named(obstacle: Obstacle) -> Obstacle {
  Obstacle {
    ..obstacle,
    cause: match obstacle.cause {
      :never_supplied => :cut_off_by_named
      :fed_through_zone => :rerouted_by_named
      else => obstacle.cause
    },
  }
}
