part of zones

// Whether districts meet only at the supply and the damage.
spec fn are_districts(map: ZoneMap, district_of: [Size], count: Int) -> Bool {
  count >= 1
    and district_of.size == map.zones.size
    and (every district in district_of { district < count })
    and every each in map.crossings {
      if min(each.from, each.to) > damaged_zone {
        district_of.get(each.from) == district_of.get(each.to)
      }
    }
}

spec fn has_island_in(map: ZoneMap, district_of: [Size], district: Int) -> Bool {
  any zone in damaged_zone + 1..map.zones.size {
    map.zones[zone].needs_gas and district_of.get(zone) == district
  }
}

spec fn is_member(zone: Int, district: Int, district_of: [Size]) -> Bool {
  zone <= damaged_zone or district_of.get(zone) == district
}

spec fn owner(crossing: Crossing, district_of: [Size]) -> Int {
  district_of.get(max(crossing.from, crossing.to)) else 0
}

// The district that has a zone's meters.
spec fn home_of(zone: Int, district_of: [Size]) -> Int {
  if zone <= damaged_zone { 0 } else { district_of.get(zone) else 0 }
}

// Whether `own` has a district's zones, among those that have new numbers.
spec fn has_zones_of(
  own: [Zone],
  zones: [Zone],
  district: Int,
  district_of: [Size],
  new_numbers: [Size],
  old_numbers: [Int],
) -> Bool {
  own.size == old_numbers.size
    and own.size > damaged_zone
    and new_numbers.size <= zones.size
    and old_numbers[0] == 0
    and old_numbers[1] == 1
    and (every at, zone in old_numbers {
      0 <= zone < new_numbers.size
        and is_member(zone, district, district_of)
        and new_numbers[zone] == at
        and own[at].meters
          == (if home_of(zone, district_of) == district { zones[zone].meters } else { 0 })
        and (own[at] == zones[zone]
          or (at <= damaged_zone
            and own[at].needs_gas == (at == supply_zone)
            and not own[at].is_given_up))
    })
    and every zone, at in new_numbers {
      if is_member(zone, district, district_of) {
        at < old_numbers.size and old_numbers[at] == zone
      }
    }
}

spec fn crossings_of(
  crossings: [Crossing],
  district: Int,
  district_of: [Size],
  new_numbers: [Size],
) -> List<Crossing> {
  crossings.filter(each => owner(each, district_of) == district).map(each => Crossing {
    from: new_numbers.get(each.from) else 0,
    to: new_numbers.get(each.to) else 0,
    link: each.link,
  })
}

// How one district's map was made from the whole.
spec data Excerpt {
  whole: ZoneMap,
  own: ZoneMap,
  district: Int,
  district_of: List<Size>,
  new_numbers: List<Size>,
  old_numbers: List<Int>,
}

spec fn Excerpt.is_valid(self) -> Bool {
  is_well_formed(@whole)
    and not @whole.zones[damaged_zone].needs_gas
    and @new_numbers.size == @whole.zones.size
    and @district_of.size == @whole.zones.size
    and (every each in @whole.crossings {
      if min(each.from, each.to) > damaged_zone { @district_of[each.from] == @district_of[each.to] }
    })
    and has_zones_of(@own.zones, @whole.zones, @district, @district_of, @new_numbers, @old_numbers)
    and @own.crossings == crossings_of(@whole.crossings, @district, @district_of, @new_numbers)
}

// The district's share of a side of the whole map.
spec fn Excerpt.share(self, side: [Bool]) -> List<Bool> {
  @old_numbers.map(zone => is_in(side, zone))
}

// A side of the whole map, with another share for this district.
spec fn Excerpt.with_share(self, side: [Bool], share: [Bool]) -> List<Bool> {
  range_list(0, side.size).map(zone => if is_member(zone, @district, @district_of) {
    is_in(share, @new_numbers.get(zone) else 0)
  } else {
    is_in(side, zone)
  })
}

spec fn valves_in_district(
  crossings: [Crossing],
  district_of: [Size],
  district: Int,
  side: [Bool],
) -> Int {
  crossings.count(each => owner(each, district_of) == district and is_cut(side, each))
}

// The meters that a side loses in a district, among the first `count` zones.
spec fn meters_in_district(
  zones: [Zone],
  district_of: [Size],
  district: Int,
  side: [Bool],
  count: Int,
) -> Int {
  range_list(0, count).sum(zone => if home_of(zone, district_of) == district {
    meters_lost(zones, side, zone)
  } else {
    0
  })
}

spec fn beats_in_district(
  map: ZoneMap,
  district_of: [Size],
  district: Int,
  side: [Bool],
  bound: Bound,
) -> Bool {
  bound.is_beaten_by(
    valves_in_district(map.crossings, district_of, district, side),
    meters_in_district(map.zones, district_of, district, side, map.zones.size),
  )
}

// What one of the district's own zones loses, if it was among the first `count` of the whole map.
spec fn Excerpt.loss_below(self, side: [Bool], count: Int, at: Int) -> Int {
  if (@old_numbers.get(at) else 0) < count { meters_lost(@own.zones, @share(side), at) } else { 0 }
}

proof fn Excerpt.keeps_meters_below(self, side: [Bool], count: Int) {
  require @is_valid(), 0 <= count <= @whole.zones.size
  claim range_list(0, @own.zones.size).sum(at => @loss_below(side, count, at))
    == meters_in_district(@whole.zones, @district_of, @district, side, count)
  decreases count

  if count > 0 {
    @keeps_meters_below(side, count - 1)
    all = range_list(0, @own.zones.size)
    if is_member(count - 1, @district, @district_of) {
      sum_differs_at(
        all,
        @new_numbers[count - 1],
        at => @loss_below(side, count, at),
        at => @loss_below(side, count - 1, at),
      )
    } else {
      sum_same(all, at => @loss_below(side, count, at), at => @loss_below(side, count - 1, at))
    }
  }
}

proof fn Excerpt.keeps_meters(self, side: [Bool]) {
  require @is_valid()
  claim meters_outside(@own.zones, @share(side))
    == meters_in_district(@whole.zones, @district_of, @district, side, @whole.zones.size)

  @keeps_meters_below(side, @whole.zones.size)
}

proof fn Excerpt.keeps_crossings(self) {
  require @is_valid()
  claim every each in @whole.crossings {
    if owner(each, @district_of) == @district {
      is_member(each.from, @district, @district_of)
        and is_member(each.to, @district, @district_of)
        and any kept in @own.crossings {
          kept.from == @new_numbers[each.from] and kept.to == @new_numbers[each.to]
        }
    } else {
      (each.from <= damaged_zone or @district_of[each.from] != @district)
        and (each.to <= damaged_zone or @district_of[each.to] != @district)
    }
  }

  claim every kept in @own.crossings {
    any each in @whole.crossings {
      owner(each, @district_of) == @district
        and kept.from == @new_numbers[each.from]
        and kept.to == @new_numbers[each.to]
    }
  }

  claim is_well_formed(@own)
}

proof fn Excerpt.keeps_cuts(self, side: [Bool]) {
  require @is_valid()
  claim valves_around(@own, @share(side))
    == valves_in_district(@whole.crossings, @district_of, @district, side)

  renumbering_keeps_cuts(
    @whole.crossings,
    @district,
    @district_of,
    @new_numbers,
    side,
    @share(side),
  )
}

proof fn renumbering_keeps_cuts(
  crossings: [Crossing],
  district: Int,
  district_of: [Size],
  new_numbers: [Size],
  side: [Bool],
  share: [Bool],
) {
  require every each in crossings {
    if owner(each, district_of) == district {
      is_in(share, new_numbers.get(each.from) else 0) == is_in(side, each.from)
        and is_in(share, new_numbers.get(each.to) else 0) == is_in(side, each.to)
    }
  }

  claim crossings_of(crossings, district, district_of, new_numbers)
      .count(each => is_cut(share, each))
    == valves_in_district(crossings, district_of, district, side)
}

// Two sides that are alike outside a district differ by its valves alone.
proof fn difference_is_local(
  crossings: [Crossing],
  district_of: [Size],
  district: Int,
  a: [Bool],
  b: [Bool],
) {
  require every each in crossings {
    owner(each, district_of) == district or is_cut(a, each) == is_cut(b, each)
  }

  claim crossings.count(each => is_cut(a, each)) - crossings.count(each => is_cut(b, each))
    == valves_in_district(crossings, district_of, district, a)
      - valves_in_district(crossings, district_of, district, b)
}

proof fn Excerpt.keeps_snug(self, side: [Bool]) {
  require @is_valid(), is_side(@whole, side), is_snug(@whole, side)
  claim is_snug(@own, @share(side))

  @keeps_crossings()
  @keeps_cuts(side)
  prove every wider: List<Bool> {
    if is_inside(@share(side), wider)
        and not is_in(wider, damaged_zone)
        and reopens(@own, @share(side), wider) {
      valves_around(@own, wider) > valves_around(@own, @share(side))
    }
  } by {
    grown = @with_share(side, wider)
    prove @share(grown) == wider
    prove is_inside(side, grown)
    prove grown[0] == side[0] and grown[1] == side[1]
    prove reopens(@whole, side, grown)
    @keeps_cuts(grown)
    difference_is_local(@whole.crossings, @district_of, @district, grown, side)
    sides.wider_takes_more(@whole, side, grown)
  }
}

proof fn Excerpt.keeps_connected(self, side: [Bool]) {
  require @is_valid(), is_side(@whole, side), is_connected(@whole, side)
  claim is_connected(@own, @share(side))

  prove every piece: List<Bool> {
    if piece.size == @share(side).size
        and is_in(piece, supply_zone)
        and is_sealed_in(@own, piece, @share(side)) {
      is_inside(@share(side), piece)
    }
  } by {
    prove is_sealed_in(@whole, @with_share(side, piece), side)
  }
}

proof fn Excerpt.keeps_bound(self, side: [Bool], bound: Bound) {
  require @is_valid(), is_contender(@whole, side), takes_at_least(@own, bound)
  claim not beats_in_district(@whole, @district_of, @district, side, bound)

  @keeps_meters(side)
  @keeps_cuts(side)
  @keeps_snug(side)
  @keeps_connected(side)
}

proof fn Excerpt.keeps_settled(self) {
  require @is_valid(), is_settled(@whole)
  claim is_well_formed(@own) and is_settled(@own)

  @keeps_crossings()
  prove @share(needs(@whole)) == needs(@own)
  @keeps_snug(needs(@whole))
}

// A side's valves in the districts before this one. The next gives the meters that it loses there.
spec fn valves_before(map: ZoneMap, district_of: [Size], district: Int, side: [Bool]) -> Int {
  map.crossings.count(each => owner(each, district_of) < district and is_cut(side, each))
}

spec fn meters_before(map: ZoneMap, district_of: [Size], district: Int, side: [Bool]) -> Int {
  range_list(0, map.zones.size).sum(zone => if home_of(zone, district_of) < district {
    meters_lost(map.zones, side, zone)
  } else {
    0
  })
}

proof fn one_more_district(map: ZoneMap, district_of: [Size], district: Int, side: [Bool]) {
  claim valves_before(map, district_of, district + 1, side)
    == valves_before(map, district_of, district, side)
      + valves_in_district(map.crossings, district_of, district, side)
  claim meters_before(map, district_of, district + 1, side)
    == meters_before(map, district_of, district, side)
      + meters_in_district(map.zones, district_of, district, side, map.zones.size)
}

proof fn district_bounds_add_up(
  map: ZoneMap,
  district_of: [Size],
  side: [Bool],
  valves: [Int],
  meters: [Int],
) {
  require valves.size == meters.size
  require every district in 0..valves.size {
    not beats_in_district(
      map,
      district_of,
      district,
      side,
      valves_first(valves[district], meters[district]),
    )
  }

  claim not valves_first(valves.sum(), meters.sum()).is_beaten_by(
    valves_before(map, district_of, valves.size, side),
    meters_before(map, district_of, valves.size, side),
  )
  decreases valves.size

  if valves.size > 0 {
    last = valves.size - 1
    district_bounds_add_up(map, district_of, side, valves[..last], meters[..last])
    one_more_district(map, district_of, last, side)
  }
}

proof fn districts_split_map(
  whole: ZoneMap,
  maps: [ZoneMap],
  district_of: List<Size>,
  new_numbers: List<Size>,
  old_numbers: [List<Int>],
) {
  require is_settled(whole), old_numbers.size == maps.size
  require every district, own in maps {
    Excerpt {
      whole,
      own,
      district,
      district_of,
      new_numbers,
      old_numbers: old_numbers[district],
    }.is_valid()
  }

  claim is_split_into(whole, maps)

  prove every district, own in maps { is_well_formed(own) and is_settled(own) } by {
    Excerpt {
      whole,
      own,
      district,
      district_of,
      new_numbers,
      old_numbers: old_numbers[district],
    }.keeps_settled()
  }

  prove every bounds: sides.Bounds {
    if sides.are_bounds(bounds, maps) { takes_at_least(whole, bounds.total()) }
  } by {
    prove every side: List<Bool> {
      if is_contender(whole, side) { not beats(whole, side, bounds.total()) }
    } by {
      prove every district, own in maps {
        not beats_in_district(
          whole,
          district_of,
          district,
          side,
          valves_first(bounds.valves[district], bounds.meters[district]),
        )
      } by {
        Excerpt {
          whole,
          own,
          district,
          district_of,
          new_numbers,
          old_numbers: old_numbers[district],
        }.keeps_bound(side, valves_first(bounds.valves[district], bounds.meters[district]))
      }

      district_bounds_add_up(whole, district_of, side, bounds.valves, bounds.meters)
      prove meters_before(whole, district_of, maps.size, side) <= meters_outside(whole.zones, side)
    }
  }
}
