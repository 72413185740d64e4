part of search

// A contender that has more than the supply reopens one of the valves around the supply.
proof fn growing_takes_one_more(map: ZoneMap) {
  require is_well_formed(map), is_settled(map)
  claim every side: List<Bool> {
    if is_contender(map, side) and (sides.has_island(map) or side != sides.needs(map)) {
      sides.valves_around(map, side) > sides.valves_around(map, sides.needs(map))
    }
  }

  prove every side: List<Bool> {
    if is_contender(map, side) and (sides.has_island(map) or side != sides.needs(map)) {
      sides.valves_around(map, side) > sides.valves_around(map, sides.needs(map))
    }
  } by {
    just_supply = range_list(0, side.size).map(zone => zone == supply_zone)
    if sides.is_sealed_in(map, just_supply, side) {
      sides.sealed_piece_is_all(map, side, just_supply)
      prove side == sides.needs(map)
    }

    prove sides.reopens(map, sides.needs(map), side)
    sides.wider_takes_more(map, sides.needs(map), side)
  }
}

proof fn settled_takes_its_cut(map: ZoneMap) {
  require is_well_formed(map), is_settled(map)
  claim takes_at_least(
    map,
    valves_first(
      sides.valves_around(map, sides.needs(map)),
      sides.meters_outside(map.zones, sides.needs(map)),
    ),
  )

  // Any other contender takes more valves, so its meters don't matter.
  growing_takes_one_more(map)
}

proof fn island_takes_one_more(map: ZoneMap) {
  claim if is_well_formed(map) and is_settled(map) and sides.has_island(map) {
    takes_at_least(map, valves_first(sides.valves_around(map, sides.needs(map)) + 1, 0))
  }

  if is_well_formed(map) and is_settled(map) { growing_takes_one_more(map) }
}

proof fn bounds_add_up(
  map: ZoneMap,
  rest: ZoneMap,
  districts: [ZoneMap],
  of_rest: Cost,
  valves: [Int],
  meters: [Int],
) {
  require sides.is_split_into(map, [rest] + districts)
  require takes_at_least(rest, valves_first(of_rest.valves, of_rest.meters))
  require sides.are_bounds(sides.Bounds { valves, meters }, districts)
  claim takes_at_least(
    map,
    valves_first(of_rest.valves + valves.sum(), of_rest.meters + meters.sum()),
  )

  sides.split_applies(map, [rest] + districts, sides.Bounds {
    valves: [of_rest.valves] + valves,
    meters: [of_rest.meters] + meters,
  })
}

// Whether each contender of `start` that beats the bound is still one of `map`.
spec fn leaves_out_none_below(map: ZoneMap, start: ZoneMap, bound: Bound) -> Bool {
  map.crossings == start.crossings
    and sides.have_same_meters(map.zones, start.zones)
    and every side: List<Bool> {
      if is_contender(start, side) and sides.beats(start, side, bound) { is_contender(map, side) }
    }
}
