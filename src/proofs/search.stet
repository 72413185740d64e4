part of search

proof fn settled_takes_its_cut(map: ZoneMap) {
  require is_settled(map)
  claim takes_at_least(map, sides.valves_around(map, sides.needs(map)))
}

// A contender joins the island to the supply, so it reopens one of the valves around the supply.
proof fn island_takes_one_more(map: ZoneMap) {
  claim if is_well_formed(map) and is_settled(map) and sides.has_island(map) {
    takes_at_least(map, sides.valves_around(map, sides.needs(map)) + 1)
  }

  if is_well_formed(map) and is_settled(map) and sides.has_island(map) {
    prove every side: List<Bool> {
      if is_contender(map, side) {
        sides.valves_around(map, side) > sides.valves_around(map, sides.needs(map))
      }
    } by {
      just_supply = range_list(0, side.size).map(zone => zone == supply_zone)
      if sides.is_sealed_in(map, just_supply, side) {
        sides.sealed_piece_is_all(map, side, just_supply)
      }

      prove sides.reopens(map, sides.needs(map), side)
      sides.wider_takes_more(map, sides.needs(map), side)
    }
  }
}

proof fn bounds_add_up(
  map: ZoneMap,
  rest: ZoneMap,
  districts: [ZoneMap],
  around_rest: Int,
  bounds: [Int],
) {
  require sides.is_split_into(map, [rest] + districts)
  require takes_at_least(rest, around_rest), sides.are_bounds(bounds, districts)
  claim takes_at_least(map, around_rest + bounds.sum())

  sides.split_applies(map, [rest] + districts, sides.Bounds { valves: [around_rest] + bounds })
}

// Whether each contender of `start` that takes fewer valves than this is still one of `map`.
spec fn leaves_out_none_below(map: ZoneMap, start: ZoneMap, valves: Int) -> Bool {
  map.crossings == start.crossings and every side: List<Bool> {
    if is_contender(start, side) and sides.valves_around(start, side) < valves {
      is_contender(map, side)
    }
  }
}
