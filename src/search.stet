// Finds the cheapest acceptable closure, by branch and bound over minimum cuts.
//
// Treat every zone that needs gas as if it were a source, and take the minimum cut that's nearest
// to the damage. No acceptable closure costs less. Nor is anything lost by keeping gas in all the
// zones that this cut spares: adding them to what another closure spares never takes more valves,
// because the size of a cut is submodular. So if the spared zones are all joined to the supply,
// that cut is the answer.
//
// Otherwise some of them form an island, which holds a protected customer but has no source. The
// search picks a zone beside the island, and tries both keeping its gas and giving it up.
import graph { Graph, UnionFind }
import ./zones { ZoneMap, damaged_zone, supply_zone }

// Fewer valves always win, and the customers who are left without gas break a tie.
data Cost { valves: Int, customers: Int }
Cost is Ordered

data Cut { links: List<Size>, customers: Int }

fn Cut.cost(self) -> Cost { Cost { valves: @links.size, customers: @customers } }

// Returns the links to close, or none if some zone that needs gas can't have it.
pub fn cheapest_closure(take map: ZoneMap) -> List<Size>? {
  more_than_any = Cost { valves: map.crossings.size + 1, customers: 0 }
  (try cheapest_cut(map, more_than_any)).links
}

// Returns the cheapest acceptable cut, if that costs less than `limit`.
fn cheapest_cut(take map: ZoneMap, limit: Cost) -> Cut? {
  map = with_spared_zones_merged(map)
  bound = cut_around_needs(map)
  if bound.cost() >= limit { return none }
  if first_island(map) is none { return bound }

  zone = try next_toward_supply(map)
  kept = cheapest_cut(with_gas_in(copy map, zone), limit)
  cheapest_cut(without_gas_in(map, zone), kept?.cost() else limit) else kept
}

// Merges the neighboring zones that the minimum cut spares. Each group holds a zone that needs gas,
// unless it has no valves at all, so the minimum cut is then the one around the zones that need
// gas.
fn with_spared_zones_merged(take map: ZoneMap) -> ZoneMap {
  edges =
    map.crossings.map(crossing => (flow_node(map, crossing.from), flow_node(map, crossing.to)))
  network = graph.Network.undirected(map.zones.size, edges) else panic("crossings join known zones")
  is_lost =
    network.max_flow(damaged_zone, supply_zone, List.filled(edges.size, u32(1))).is_source_side

  var sets = UnionFind.new()
  for at, (from, to) in edges {
    if not is_lost[from] and not is_lost[to] {
      _ = sets.union(map.crossings[at].from, map.crossings[at].to)
    }
  }

  map.merged(sets)
}

fn flow_node(map: ZoneMap, zone: Size) -> Int {
  if map.zones[zone].needs_gas { supply_zone } else { zone }
}

// The cut that leaves gas in just the zones that need it.
fn cut_around_needs(map: ZoneMap) -> Cut {
  Cut {
    links: map.crossings
      .filter(crossing => map.zones[crossing.from].needs_gas != map.zones[crossing.to].needs_gas)
      .map(crossing => crossing.link),
    customers: map.zones.sum(zone => if zone.needs_gas { 0 } else { zone.customers }),
  }
}

fn first_island(map: ZoneMap) -> Size? {
  for at, zone in map.zones {
    if zone.needs_gas and at != supply_zone { return at }
  }

  none
}

// The first zone on a shortest route from an island to the supply, or none if there's no route.
fn next_toward_supply(map: ZoneMap) -> Size? {
  island = first_island(map) else panic("only a map with an island is searched")
  route = try routes(map).shortest_path(island, zone => zone == supply_zone)
  route[1]
}

// The ways that gas may go, which avoid the damaged zone.
fn routes(map: ZoneMap) -> Graph {
  var edges = List<(Int, Int)>()
  for crossing in map.crossings {
    if crossing.from != damaged_zone and crossing.to != damaged_zone {
      edges.extend([(crossing.from, crossing.to), (crossing.to, crossing.from)])
    }
  }

  Graph.from_edges(map.zones.size, edges) else panic("crossings join known zones")
}

fn with_gas_in(take map: ZoneMap, zone: Size) -> ZoneMap {
  map.zones[zone].needs_gas = true
  map
}

fn without_gas_in(map: ZoneMap, zone: Size) -> ZoneMap {
  var sets = UnionFind.new()
  _ = sets.union(damaged_zone, zone)
  map.merged(sets)
}
