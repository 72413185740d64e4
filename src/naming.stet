// The valves that the planner names for the plan to close. `named` is a flag for each link.
//
// The rest of the plan is a shutoff of the severed network, in which the named links lead nowhere.
import ./network { Link, Network }

pub data UnknownValve { name: Text }

// Flags the links whose valves have these names. It fails with the first name that no valve has.
pub fn look_up(network: Network, names: [Text]) -> List<Bool> {
  wanted = Set.of(names)
  named = network.links.map(link => link.valve is some(valve) and wanted.has(valve.name))
  found = Set.of(network.valves_in(named).map(valve => valve.name))
  for name in names {
    if not found.has(name) { fail UnknownValve { name } }
  }

  named
}

// The network with the named valves shut for good. Each of their links is bent back to its start,
// so that every link keeps its number.
pub fn severed(network: Network, named: [Bool]) -> Network {
  require named.size == network.links.size

  links = List.filled_by(named.size, at => {
    link = network.links[at]
    Link { ..link, to: if named[at] { link.from } else { link.to } }
  })

  // allow(slow-guard): the places are checked once, for the whole network.
  Network { ..network, links }
}
