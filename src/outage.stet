// The searches that put the size of the outage first.
part of search

// Of the cuts that have the smallest possible outage, returns one with the fewest valves, if that
// costs less than `limit`. They're the cuts that would be acceptable if every customer who can keep
// their gas were protected.
fn gentlest_cut(
  take map: ZoneMap,
  limit: Cost,
  edit was_stopped: Bool,
  should_stop: fn() -> Bool,
) -> Cut? {
  proved require is_well_formed(map)

  is_stranded = stranded_zones(map)
  for at, edit zone in map.zones {
    if zone.meters > 0 and not is_stranded[at] { zone.needs_gas = true }
  }

  cheapest_cut(map, limit, edit was_stopped, should_stop)
}

// Returns the best cut of at most `max_valves`, or if there's none, the one with the fewest valves.
fn best_cut_within(
  take map: ZoneMap,
  max_valves: Size,
  edit was_stopped: Bool,
  should_stop: fn() -> Bool,
) -> Cut? {
  proved require is_well_formed(map)

  // This goes first because it's usually much the quickest of the three searches.
  gentlest = gentlest_cut(copy map, more_than(max_valves), edit was_stopped, should_stop)
  if gentlest is not none { return gentlest }

  var best =
    try cheapest_cut(copy map, more_than(map.crossings.size), edit was_stopped, should_stop)
  if best.links.size <= max_valves and not was_stopped {
    reduce_outage(map, max_valves, edit best, edit was_stopped, should_stop)
  }

  best
}

// Replaces `best` with any cut of at most `max_valves` that has a smaller outage, or the same
// outage and fewer valves.
//
// This branches as `feed_island` does, but when no island is left, it goes on to the zones beside
// the supply. It can't take districts apart, since they compete for the valves.
fn reduce_outage(
  take map: ZoneMap,
  max_valves: Size,
  edit best: Cut,
  edit was_stopped: Bool,
  should_stop: fn() -> Bool,
) {
  proved require is_well_formed(map)

  map = with_spared_zones_merged(map)
  if map.zones.any(zone => zone.needs_gas and zone.is_given_up) { return }

  cut = cut_around_needs(map)
  valves = cut.links.size
  has_island = map.zones[damaged_zone + 1..].any(zone => zone.needs_gas)
  if not has_island and valves <= max_valves and best.is_harsher_than(cut.cost()) { best = cut }

  // Any other cut from here takes at least one more valve.
  if valves >= max_valves { return }
  if has_island and mark_lifelines(edit map) {
    return reduce_outage(map, max_valves, edit best, edit was_stopped, should_stop)
  }

  while stranded_meters(map) is some(meters)
      and best.is_harsher_than(Cost { valves: valves + 1, meters }) {
    was_stopped = was_stopped or should_stop()
    if was_stopped { return }

    next = if has_island { next_toward_supply(map) } else { next_beside_supply(map) }
    zone = next else panic("a better cut would keep gas in another zone")
    reduce_outage(with_gas_in(copy map, zone), max_valves, edit best, edit was_stopped, should_stop)
    map.zones[zone].is_given_up = true
  }
}

fn Cut.is_harsher_than(self, other: Cost) -> Bool {
  @meters > other.meters or (@meters == other.meters and @links.size > other.valves)
}

// The meters that gas has no way to get to, or none if it can't get to a zone that needs it.
fn stranded_meters(map: ZoneMap) -> Int? {
  is_stranded = stranded_zones(map)
  var meters = 0
  for at, zone in map.zones {
    if not is_stranded[at] { continue }
    if zone.needs_gas { return none }
    meters += zone.meters
  }

  meters
}

// The zone with the most meters, of those that gas may enter straight from the supply.
fn next_beside_supply(map: ZoneMap) -> Size? {
  map.crossings
    .filter(crossing => min(crossing.from, crossing.to) == supply_zone and is_usable(map, crossing))
    .map(crossing => max(crossing.from, crossing.to))
    .max_by(zone => map.zones[zone].meters)
}
