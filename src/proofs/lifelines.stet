part of search

spec data Steps { count: Int }

spec fn may_have_gas(map: ZoneMap, zone: Int) -> Bool {
  zone != damaged_zone and map.zones.get(zone)?.is_given_up != true
}

// Whether none of these crossings could take gas into or out of a side.
spec fn is_closed_off(map: ZoneMap, crossings: [Crossing], side: [Bool]) -> Bool {
  every each in crossings {
    if may_have_gas(map, each.from) and may_have_gas(map, each.to) { not sides.is_cut(side, each) }
  }
}

proof fn contenders_strand_nothing(map: ZoneMap, is_stranded: [Bool]) {
  require is_stranded.size == map.zones.size, not is_in(is_stranded, supply_zone)
  require is_closed_off(map, map.crossings, is_stranded)
  claim every side: List<Bool> {
    if is_well_formed(map) and is_contender(map, side) {
      every zone in 0..side.size { not (side[zone] and is_stranded[zone]) }
    }
  }

  prove every side: List<Bool> {
    if is_well_formed(map) and is_contender(map, side) {
      every zone in 0..side.size { not (side[zone] and is_stranded[zone]) }
    }
  } by {
    sides.sealed_piece_is_all(map, side, is_stranded.map(flag => not flag))
  }
}

spec fn above(upstream: [Size], zone: Int) -> Int { upstream.get(zone) else supply_zone }

spec fn is_dominator_tree(map: ZoneMap, upstream: [Size]) -> Bool {
  above(upstream, supply_zone) == supply_zone and every each in map.crossings {
    if may_have_gas(map, each.from) and may_have_gas(map, each.to) {
      above(upstream, each.from) == each.to
        or above(upstream, each.to) == each.from
        or above(upstream, each.from) == above(upstream, each.to)
    }
  }
}

// Whether a side has this zone, and the next `steps` that are upstream of it.
spec fn has_chain(side: [Bool], upstream: [Size], zone: Int, steps: Int) -> Bool {
  decreases steps

  is_in(side, zone) and (steps <= 0 or has_chain(side, upstream, above(upstream, zone), steps - 1))
}

spec fn has_whole_chain(side: [Bool], upstream: [Size], zone: Int) -> Bool {
  every steps: Steps { has_chain(side, upstream, zone, steps.count) }
}

proof fn chain_of_length(side: [Bool], upstream: [Size], zone: Int, steps: Steps) {
  require has_whole_chain(side, upstream, zone)
  claim has_chain(side, upstream, zone, steps.count)
}

proof fn whole_chain_unfolds(side: [Bool], upstream: [Size], zone: Int) {
  claim has_whole_chain(side, upstream, zone)
    == (is_in(side, zone) and has_whole_chain(side, upstream, above(upstream, zone)))

  if has_whole_chain(side, upstream, zone) {
    chain_of_length(side, upstream, zone, Steps { count: 0 })
    prove every steps: Steps {
      has_chain(side, upstream, above(upstream, zone), steps.count)
    } by {
      chain_of_length(side, upstream, zone, Steps { count: max(steps.count, 0) + 1 })
    }
  } else if is_in(side, zone) and has_whole_chain(side, upstream, above(upstream, zone)) {
    prove every steps: Steps { has_chain(side, upstream, zone, steps.count) } by {
      chain_of_length(side, upstream, above(upstream, zone), Steps { count: steps.count - 1 })
    }
  }
}

proof fn supply_has_chain(side: [Bool], upstream: [Size], steps: Int) {
  require is_in(side, supply_zone), above(upstream, supply_zone) == supply_zone
  claim has_chain(side, upstream, supply_zone, steps)
  decreases steps

  if steps > 0 { supply_has_chain(side, upstream, steps - 1) }
}

// The zones whose whole chain is in a contender are sealed in it, so they're all of it.
proof fn contenders_keep_lifelines(map: ZoneMap, upstream: [Size]) {
  require is_dominator_tree(map, upstream)
  claim every side: List<Bool> {
    if is_well_formed(map) and is_contender(map, side) {
      every zone in 0..side.size {
        if side[zone] { is_in(side, above(upstream, zone)) }
      }
    }
  }

  prove every side: List<Bool> {
    if is_well_formed(map) and is_contender(map, side) {
      every zone in 0..side.size {
        if side[zone] { is_in(side, above(upstream, zone)) }
      }
    }
  } by {
    prove every zone in 0..side.size {
      has_whole_chain(side, upstream, zone)
          == (side[zone] and has_whole_chain(side, upstream, above(upstream, zone)))
        and if has_whole_chain(side, upstream, zone) { is_in(side, above(upstream, zone)) }
    } by {
      whole_chain_unfolds(side, upstream, zone)
      whole_chain_unfolds(side, upstream, above(upstream, zone))
    }

    prove every steps: Steps { has_chain(side, upstream, supply_zone, steps.count) } by {
      supply_has_chain(side, upstream, steps.count)
    }

    piece = range_list(0, side.size).map(zone => has_whole_chain(side, upstream, zone))
    sides.sealed_piece_is_all(map, side, piece)
  }
}

// Whether `map` is `before`, but for more zones that need gas, which every contender has anyway.
spec fn only_adds_lifelines(map: ZoneMap, before: ZoneMap) -> Bool {
  map.crossings == before.crossings
    and sides.have_same_meters(map.zones, before.zones)
    and (every at, zone in before.zones {
      map.zones[at].is_given_up == zone.is_given_up
        and if zone.needs_gas { map.zones[at].needs_gas }
    })
    and every side: List<Bool> {
      if is_well_formed(before) and is_contender(before, side) { sides.is_side(map, side) }
    }
}
