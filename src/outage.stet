// The searches that put the size of the outage first.
part of search

// Of the cuts that have the smallest possible outage, returns one with the fewest valves, if that
// costs less than `limit`. They're the cuts that would be acceptable if every customer who can keep
// their gas were protected.
fn gentlest_cut(
  take map: ZoneMap,
  limit: Cost,
  edit was_stopped: Bool,
  should_stop: fn() -> Bool,
) -> Cut? {
  proved require is_well_formed(map)

  is_stranded = stranded_zones(map)
  for at, edit zone in map.zones {
    if zone.meters > 0 and not is_stranded[at] { zone.needs_gas = true }
  }

  cheapest_cut(map, limit, edit was_stopped, should_stop)
}
