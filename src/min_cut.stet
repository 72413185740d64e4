// Finds the minimum cut between the damage and the zones that need gas.
//
// The search for a maximum flow isn't proved, so this checks the flow that it finds. No cut is
// smaller than a flow, so a cut whose valves all carry that flow is a minimum one.
import graph
import ./arcs
import ./flow
import ./sides { is_cut, is_in, is_inside, is_nearest_minimum, is_side, valves_around }
import ./zones { Crossing, ZoneMap, damaged_zone, supply_zone }

part proofs/min_cut

// What a crossing carries, on the way from the damage to the zones that need gas.
table Flow | amount: Int {
  forward  | 1
  idle     | 0
  backward | -1
}

// A flag for each zone, which is set if the minimum cut that's nearest to the damage spares it.
pub fn spared_zones(map: ZoneMap) -> List<Bool> {
  claim is_nearest_minimum(map, result)

  spared_by(map, maximum_flow(map)) else panic("no more flow can be added")
}

fn maximum_flow(map: ZoneMap) -> List<Flow> {
  claim result.size == map.crossings.size

  edges =
    map.crossings.map(crossing => (flow_node(map, crossing.from), flow_node(map, crossing.to)))
  network = graph.Network.undirected(map.zones.size, edges) else panic("crossings join known zones")
  feeds = flow.maximum(network, damaged_zone, supply_zone)
  List.filled_by(edges.size, at => match feeds[at] {
    none => Flow.idle
    some(node) => if node == edges[at].1 { :forward } else { :backward }
  })
}

fn flow_node(map: ZoneMap, zone: Size) -> Int {
  if map.zones[zone].needs_gas { supply_zone } else { zone }
}

// Returns none unless these flows make up a maximum flow.
fn spared_by(map: ZoneMap, flows: [Flow]) -> List<Bool>? {
  require flows.size == map.crossings.size
  claim if result is some(spared) { is_nearest_minimum(map, spared) }

  surplus = surpluses(map, flows)
  spared = out_of_reach(map, flows)
  for at, zone in map.zones {
    if zone.needs_gas and not spared[at] { return none }
    if not zone.needs_gas and at != damaged_zone and surplus[at] != 0 { return none }
  }

  prove every side: List<Bool> {
    if is_side(map, side) {
      valves_around(map, side) >= valves_around(map, spared) + Int(not is_inside(side, spared))
    }
  } by {
    prove total_in(side, surplus) == total_in(spared, surplus)
    prove side.size == spared.size and not side[damaged_zone]
    prove map.crossings[..flows.size] == map.crossings
    flow_bounds_cut(map.crossings, flows, side, flows.size)
    flow_bounds_cut(map.crossings, flows, spared, flows.size)
  }

  spared
}

// For each zone, how much more flows in than out.
fn surpluses(map: ZoneMap, flows: [Flow]) -> List<Int> {
  require flows.size == map.crossings.size
  claim result.size == map.zones.size
  claim every side: List<Bool> {
    total_in(side, result) == inflow(map.crossings, flows, side, flows.size)
  }

  var surplus = List.filled(map.zones.size, 0)
  prove every side: List<Bool> { total_in(side, surplus) == 0 }
  for at, crossing in map.crossings {
    invariant every side: List<Bool> {
      total_in(side, surplus) == inflow(map.crossings, flows, side, at)
    }

    proof adding_changes_totals(surplus, crossing.from, -flows[at].amount)
    surplus[crossing.from] -= flows[at].amount
    proof adding_changes_totals(surplus, crossing.to, flows[at].amount)
    surplus[crossing.to] += flows[at].amount
  }

  surplus
}

// A flag for each zone, which is set if no more flow could be sent there from the damage.
fn out_of_reach(map: ZoneMap, flows: [Flow]) -> List<Bool> {
  require flows.size == map.crossings.size
  claim result.size == map.zones.size and not result[damaged_zone]
  claim is_full(map.crossings, flows, result, flows.size)
  claim every side: List<Bool> {
    if side.size == result.size
        and not side[damaged_zone]
        and is_full(map.crossings, flows, side, flows.size) {
      is_inside(side, result)
    }
  }

  var with_room = List<(Int, Int)>()
  for at, crossing in map.crossings {
    invariant every side: List<Bool> {
      is_full(map.crossings, flows, side, at) == arcs.never_enter(with_room, side)
    }

    if flows[at] != :forward { with_room.push((crossing.from, crossing.to)) }
    if flows[at] != :backward { with_room.push((crossing.to, crossing.from)) }
  }

  arcs.unreached(map.zones.size, with_room, damaged_zone)
}
