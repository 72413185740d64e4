// Terms for the search's claims. A side is a flag for each zone, which is set if it keeps its gas.
import ./goals { Bound, valves_first }
import ./zones { Crossing, Zone, ZoneMap, damaged_zone, supply_zone }

part proofs/sides

pub spec fn is_in(side: [Bool], zone: Int) -> Bool { side.get(zone) == true }

pub spec fn is_cut(side: [Bool], crossing: Crossing) -> Bool {
  is_in(side, crossing.from) != is_in(side, crossing.to)
}

// How many valves it takes to close a side off from the rest of the map.
pub spec fn valves_around(map: ZoneMap, side: [Bool]) -> Int {
  map.crossings.count(crossing => is_cut(side, crossing))
}

// How many meters a side leaves without gas.
pub spec fn meters_outside(zones: [Zone], side: [Bool]) -> Int {
  range_list(0, zones.size).sum(zone => meters_lost(zones, side, zone))
}

pub spec fn meters_lost(zones: [Zone], side: [Bool], zone: Int) -> Int {
  if 0 <= zone < zones.size and not is_in(side, zone) { zones[zone].meters } else { 0 }
}

pub spec fn beats(map: ZoneMap, side: [Bool], bound: Bound) -> Bool {
  bound.is_beaten_by(valves_around(map, side), meters_outside(map.zones, side))
}

pub spec fn is_inside(side: [Bool], wider: [Bool]) -> Bool {
  side.size == wider.size and every zone in 0..side.size {
    if side[zone] { wider[zone] }
  }
}

// Whether a side has every zone that needs gas, and not the damage.
pub spec fn is_side(map: ZoneMap, side: [Bool]) -> Bool {
  side.size == map.zones.size and not is_in(side, damaged_zone) and every at, zone in map.zones {
    if zone.needs_gas { side[at] }
  }
}

// Whether no side takes fewer valves than `spared`, and any that has another zone takes more.
pub spec fn is_nearest_minimum(map: ZoneMap, spared: [Bool]) -> Bool {
  is_side(map, spared) and every side: List<Bool> {
    if is_side(map, side) {
      valves_around(map, side) >= valves_around(map, spared) + Int(not is_inside(side, spared))
    }
  }
}

// Whether every zone of a side has a route to the supply within it. That's so if any part of it
// that has the supply, and that no crossing joins to the rest, is all of it.
pub spec fn is_connected(map: ZoneMap, side: [Bool]) -> Bool {
  every piece: List<Bool> {
    if piece.size == side.size and is_in(piece, supply_zone) and is_sealed_in(map, piece, side) {
      is_inside(side, piece)
    }
  }
}

pub spec fn is_sealed_in(map: ZoneMap, piece: [Bool], side: [Bool]) -> Bool {
  every crossing in map.crossings {
    if is_in(side, crossing.from) and is_in(side, crossing.to) { not is_cut(piece, crossing) }
  }
}

// Whether a side can't grow past any of its valves without taking more valves in all.
pub spec fn is_snug(map: ZoneMap, side: [Bool]) -> Bool {
  every wider: List<Bool> {
    if is_inside(side, wider) and not is_in(wider, damaged_zone) and reopens(map, side, wider) {
      valves_around(map, wider) > valves_around(map, side)
    }
  }
}

pub spec fn reopens(map: ZoneMap, side: [Bool], wider: [Bool]) -> Bool {
  any crossing in map.crossings {
    is_cut(side, crossing) and is_in(wider, crossing.from) and is_in(wider, crossing.to)
  }
}

// The sides that the search has to match. Any acceptable side grows into a snug one at no cost, so
// the rest don't matter.
pub spec fn is_contender(map: ZoneMap, side: [Bool]) -> Bool {
  is_side(map, side)
    and is_connected(map, side)
    and is_snug(map, side)
    and every at, zone in map.zones {
      if zone.is_given_up { not side[at] }
    }
}

pub spec fn takes_at_least(map: ZoneMap, bound: Bound) -> Bool {
  every side: List<Bool> {
    if is_contender(map, side) { not beats(map, side, bound) }
  }
}

// Whether a bound on the contenders of `next` holds for those of `map` too.
pub spec fn stands_for(next: ZoneMap, map: ZoneMap) -> Bool {
  every bound: Bound {
    if takes_at_least(next, bound) { takes_at_least(map, bound) }
  }
}

pub spec fn needs(map: ZoneMap) -> List<Bool> { map.zones.map(zone => zone.needs_gas) }

// Whether the zones that need gas have the nearest minimum cut around them, and no two are
// neighbors.
pub spec fn is_settled(map: ZoneMap) -> Bool {
  is_side(map, needs(map)) and is_snug(map, needs(map)) and every crossing in map.crossings {
    not (is_in(needs(map), crossing.from) and is_in(needs(map), crossing.to))
  }
}

pub spec fn is_well_formed(map: ZoneMap) -> Bool {
  map.zones.size > damaged_zone
    and map.zones[supply_zone].needs_gas
    and every crossing in map.crossings {
      crossing.from < map.zones.size and crossing.to < map.zones.size
    }
}

pub spec fn has_island(map: ZoneMap) -> Bool {
  any zone in damaged_zone + 1..map.zones.size { map.zones[zone].needs_gas }
}

pub spec data Bounds { valves: List<Int>, meters: List<Int> }

pub spec fn Bounds.total(self) -> Bound { valves_first(@valves.sum(), @meters.sum()) }

// Whether the parts are all settled, and bounds on them add up to a bound on the whole map.
pub spec fn is_split_into(map: ZoneMap, parts: [ZoneMap]) -> Bool {
  (every each in parts { is_well_formed(each) and is_settled(each) }) and every bounds: Bounds {
    if are_bounds(bounds, parts) { takes_at_least(map, bounds.total()) }
  }
}

pub spec fn are_bounds(bounds: Bounds, maps: [ZoneMap]) -> Bool {
  bounds.valves.size == maps.size and bounds.meters.size == maps.size and every at, map in maps {
    takes_at_least(map, valves_first(bounds.valves[at], bounds.meters[at]))
  }
}
