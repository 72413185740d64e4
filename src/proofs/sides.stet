part of sides

pub spec fn either(a: [Bool], b: [Bool]) -> List<Bool> {
  range_list(0, a.size).map(zone => is_in(a, zone) or is_in(b, zone))
}

pub spec fn both(a: [Bool], b: [Bool]) -> List<Bool> {
  range_list(0, a.size).map(zone => is_in(a, zone) and is_in(b, zone))
}

pub proof fn cuts_are_submodular(map: ZoneMap, a: [Bool], b: [Bool]) {
  require a.size == b.size
  claim valves_around(map, either(a, b)) + valves_around(map, both(a, b))
    <= valves_around(map, a) + valves_around(map, b)

  prove every n in 0..=map.crossings.size {
    map.crossings[..n].count(each => is_cut(either(a, b), each))
        + map.crossings[..n].count(each => is_cut(both(a, b), each))
      <= map.crossings[..n].count(each => is_cut(a, each))
        + map.crossings[..n].count(each => is_cut(b, each))
  }
}

// If a wider side loses as much, then the zones that it adds have no meters.
pub proof fn wider_loses_less(zones: [Zone], side: [Bool], wider: [Bool]) {
  require is_inside(side, wider)
  claim meters_outside(zones, wider) <= meters_outside(zones, side)
  claim every at, zone in zones {
    if zone.meters > 0 and is_in(wider, at) and not is_in(side, at) {
      meters_outside(zones, wider) < meters_outside(zones, side)
    }
  }
}

pub spec fn have_same_meters(a: [Zone], b: [Zone]) -> Bool {
  a.size == b.size and every at, zone in a { zone.meters == b[at].meters }
}

pub proof fn same_meters_lose_alike(a: [Zone], b: [Zone]) {
  require have_same_meters(a, b)
  claim every side: List<Bool> { meters_outside(a, side) == meters_outside(b, side) }
}

pub proof fn empty_zones_lose_nothing(before: [Zone], after: [Zone]) {
  require before.size <= after.size
  require every at, zone in after {
    zone.meters == if at < before.size { before[at].meters } else { 0 }
  }

  claim every side: List<Bool> { meters_outside(after, side) == meters_outside(before, side) }

  prove every side: List<Bool> { meters_outside(after, side) == meters_outside(before, side) } by {
    (kept, added) = (range_list(0, before.size), range_list(before.size, after.size))
    prove range_list(0, after.size) == kept + added
    sum_same(kept, zone => meters_lost(after, side, zone), zone => meters_lost(before, side, zone))
  }
}

pub proof fn added_meters_count(before: [Zone], after: [Zone], changed: Int, added: Int) {
  require before.size == after.size, 0 <= changed < before.size
  require every at, zone in after {
    zone.meters == before[at].meters + if at == changed { added } else { 0 }
  }

  claim every side: List<Bool> {
    meters_outside(after, side)
      == meters_outside(before, side) + if is_in(side, changed) { 0 } else { added }
  }
}

// The next four apply a definition to one value, which a proof may have built.
pub proof fn wider_takes_more(map: ZoneMap, side: [Bool], wider: List<Bool>) {
  require is_snug(map, side), wider.size == map.zones.size
  require is_inside(side, wider), not is_in(wider, damaged_zone)
  claim valves_around(map, wider) >= valves_around(map, side) + Int(reopens(map, side, wider))
}

pub proof fn sealed_piece_is_all(map: ZoneMap, side: [Bool], piece: List<Bool>) {
  require is_connected(map, side), side.size == map.zones.size, piece.size == side.size
  require is_in(piece, supply_zone), is_sealed_in(map, piece, side)
  claim is_inside(side, piece)
}

pub proof fn split_applies(map: ZoneMap, parts: [ZoneMap], bounds: Bounds) {
  require is_split_into(map, parts), are_bounds(bounds, parts)
  claim takes_at_least(map, bounds.total())
}

pub proof fn minimum_applies(map: ZoneMap, spared: [Bool], side: List<Bool>) {
  require is_nearest_minimum(map, spared), is_side(map, side)
  claim valves_around(map, side) >= valves_around(map, spared) + Int(not is_inside(side, spared))
}

// A contender closes no valve between two zones that the minimum cut spares, since it could take in
// all of those zones at no cost.
pub proof fn contenders_keep_spared_together(map: ZoneMap, spared: [Bool]) {
  require is_nearest_minimum(map, spared)
  claim every side: List<Bool> {
    if is_contender(map, side) { is_sealed_in(map, side, spared) }
  }

  prove every side: List<Bool> {
    if is_contender(map, side) { is_sealed_in(map, side, spared) }
  } by {
    cuts_are_submodular(map, side, spared)
    minimum_applies(map, spared, both(side, spared))
    wider_takes_more(map, side, either(side, spared))
  }
}

// A side within the spared zones is snug, if it's closed off by the same valves.
pub proof fn nearest_minimum_is_snug(map: ZoneMap, spared: [Bool], side: [Bool]) {
  require is_nearest_minimum(map, spared), is_side(map, side)
  require is_inside(side, spared), is_sealed_in(map, side, spared)
  claim is_snug(map, side)
}

// Whether `wider` grows past one of the side's valves, and takes no more of them.
spec fn outgrows(map: ZoneMap, side: [Bool], wider: [Bool]) -> Bool {
  is_inside(side, wider)
    and not is_in(wider, damaged_zone)
    and reopens(map, side, wider)
    and valves_around(map, wider) <= valves_around(map, side)
}

proof fn narrower_has_fewer(side: [Bool], wider: [Bool]) {
  require is_inside(side, wider), not is_inside(wider, side)
  claim side.count(flag => flag) < wider.count(flag => flag)
}

// What's apart from the supply can be dropped from a wider side.
proof fn outgrown_by_connected(map: ZoneMap, side: [Bool], wider: List<Bool>) {
  require is_well_formed(map),
    is_side(map, side),
    is_connected(map, side),
    outgrows(map, side, wider)
  claim any best: List<Bool> { outgrows(map, side, best) and is_connected(map, best) }
  decreases wider.count(flag => flag)

  prove every piece: List<Bool> {
    if piece.size == wider.size
        and is_in(piece, supply_zone)
        and is_sealed_in(map, piece, wider)
        and not is_inside(wider, piece) {
      any best: List<Bool> { outgrows(map, side, best) and is_connected(map, best) }
    }
  } by {
    sealed_piece_is_all(map, side, piece)
    prove valves_around(map, both(wider, piece)) <= valves_around(map, wider)
    narrower_has_fewer(both(wider, piece), wider)
    outgrown_by_connected(map, side, both(wider, piece))
  }
}

// A connected side grows into a contender at no cost, if no zone has been given up.
pub proof fn bound_applies_if_connected(map: ZoneMap, side: List<Bool>, bound: Bound) {
  require is_well_formed(map), every zone in map.zones { not zone.is_given_up }
  require takes_at_least(map, bound), is_side(map, side), is_connected(map, side)
  claim not beats(map, side, bound)
  decreases side.size - side.count(flag => flag)

  if not is_snug(map, side) {
    prove every best: List<Bool> {
      if outgrows(map, side, best) and is_connected(map, best) { not beats(map, side, bound) }
    } by {
      bound_applies_if_connected(map, best, bound)
      wider_loses_less(map.zones, side, best)
    }

    prove every wider: List<Bool> {
      if outgrows(map, side, wider) { not beats(map, side, bound) }
    } by {
      outgrown_by_connected(map, side, wider)
    }
  }
}
