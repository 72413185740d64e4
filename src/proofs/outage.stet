part of search

spec fn all_but(flags: [Bool]) -> List<Bool> { flags.map(flag => not flag) }

spec fn is_no_harsher(cut: Cut, other: Cut) -> Bool {
  not cut.bound(:least_outage).is_beaten_by(other.links.size, other.meters)
}

// A contender that loses only the stranded meters is still one when all the others are protected.
proof fn protecting_all_is_gentlest(
  map: ZoneMap,
  protected: ZoneMap,
  is_stranded: [Bool],
  cut: Cut,
) {
  require protected.crossings == map.crossings, sides.have_same_meters(protected.zones, map.zones)
  require is_stranded.size == map.zones.size
  require every at, zone in map.zones {
    protected.zones[at].is_given_up == zone.is_given_up
      and protected.zones[at].needs_gas
        == (zone.needs_gas or (zone.meters > 0 and not is_stranded[at]))
  }

  require every side: List<Bool> {
    if is_contender(map, side) { sides.is_inside(side, all_but(is_stranded)) }
  }

  require cut.meters == sides.meters_outside(map.zones, all_but(is_stranded))
  require takes_at_least(protected, cut.bound(:fewest_valves))
  claim takes_at_least(map, cut.bound(:least_outage))

  prove every side: List<Bool> {
    if is_contender(map, side) { not sides.beats(map, side, cut.bound(:least_outage)) }
  } by {
    sides.wider_loses_less(map.zones, side, all_but(is_stranded))

    // A side that loses no more than the cut has every zone that was protected.
    prove if sides.meters_outside(map.zones, side) == cut.meters { is_contender(protected, side) }
  }
}
