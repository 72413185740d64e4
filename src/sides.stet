// Terms for the search's claims. A side is a flag for each zone, which is set if it keeps its gas.
import ./zones { Crossing, ZoneMap, damaged_zone, supply_zone }

pub spec fn is_in(side: [Bool], zone: Int) -> Bool { side.get(zone) == true }

pub spec fn is_cut(side: [Bool], crossing: Crossing) -> Bool {
  is_in(side, crossing.from) != is_in(side, crossing.to)
}

// How many valves it takes to close a side off from the rest of the map.
pub spec fn valves_around(map: ZoneMap, side: [Bool]) -> Int {
  map.crossings.count(crossing => is_cut(side, crossing))
}

pub spec fn is_inside(side: [Bool], wider: [Bool]) -> Bool {
  side.size == wider.size and every zone in 0..side.size {
    if side[zone] { wider[zone] }
  }
}

// Whether a side has every zone that needs gas, and not the damage.
pub spec fn is_side(map: ZoneMap, side: [Bool]) -> Bool {
  side.size == map.zones.size and not is_in(side, damaged_zone) and every at, zone in map.zones {
    if zone.needs_gas { side[at] }
  }
}
