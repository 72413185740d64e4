// Follows one-way arcs between zones.
import graph { Graph }
import ./sides { is_in, is_inside }

// Whether no arc leads into a side from outside it.
pub spec fn never_enter(arcs: [(Int, Int)], side: [Bool]) -> Bool {
  every arc in arcs {
    if is_in(side, arc.1) { is_in(side, arc.0) }
  }
}

// A flag for each zone, which is set if no route leads there from `start`.
pub fn unreached(zone_count: Size, arcs: [(Int, Int)], start: Size) -> List<Bool> {
  require start < zone_count
  claim result.size == zone_count and not result[start] and never_enter(arcs, result)
  claim every side: List<Bool> {
    if side.size == zone_count and not side[start] and never_enter(arcs, side) {
      is_inside(side, result)
    }
  }

  routes = Graph.from_edges(zone_count, arcs) else panic("arcs join known zones")
  reached = routes.reachable([start])
  var is_unreached = List.filled(zone_count, true)
  for at, zone in reached {
    invariant every each in 0..zone_count {
      is_unreached[each] == not any i in 0..at { Int(reached[i]) == each }
    }

    invariant every side: List<Bool> {
      if not is_in(side, start) and never_enter(arcs, side) {
        every i in 0..at { not is_in(side, reached[i]) }
      }
    }

    is_unreached[zone] = false
  }

  is_unreached
}
