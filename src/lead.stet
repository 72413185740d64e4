// Chooses where the search grows the supplied area from. Any choice gives a best closure, but the
// wrong one can take a hundred times as long, so it goes by the map's shape and not its numbering.
part of search

// Choosing a lead visits about this many times as many zones as the map has.
const survey_passes = 4

// The island to grow toward the supply, or the supply if that's to grow toward an island.
//
// The search tries every way to grow its lead, and there are far fewer in a corner of the network
// than in the middle. It keeps to one lead, because each way to grow one zone would otherwise be
// tried with each way to grow another.
fn choose_lead(map: ZoneMap) -> Size {
  if map.lead is some(lead) { return lead }

  candidates =
    List.filled_by(map.zones.size, zone => zone).filter(zone => map.zones[zone].needs_gas)
  ways = routes(map)
  sample_size = survey_passes * map.zones.size / candidates.size

  // A tie goes to an island, since the supply may be in several places.
  candidates.reversed().min_by(zone => crowding(ways, zone, sample_size))
    else panic("the supply needs gas")
}

// Counts the zones around `start`, up to `sample_size` of them, with less weight on distant ones.
// Of the weights that were tried on street grids, this one picked the quickest lead most often.
fn crowding(ways: Graph, start: Size, sample_size: Int) -> F64 {
  var seen = Set.of([start]), ring: List<Size> = [start], distance = 0.0, total = 0.0
  while not ring.is_empty() {
    distance += 1
    weight = distance.pow(-1.5)
    for zone in replace(edit ring, []) {
      for next in ways.successors(zone) {
        if not seen.add(next) { continue }
        total += weight
        if seen.size > sample_size { return total }
        ring.push(next)
      }
    }
  }

  total
}

// The first zone on a shortest route from the lead to the supply, or from the supply to an island.
// It's none if there's no such route.
fn next_from_lead(map: ZoneMap) -> Size? {
  claim if result is none and is_well_formed(map) {
    every side: List<Bool> { not is_contender(map, side) }
  }

  lead = map.lead else panic("a lead is chosen first")
  route = routes(map).shortest_path(lead, zone => {
    map.zones[zone].needs_gas and (zone == supply_zone) != (lead == supply_zone)
  })

  if route is some(steps) { return steps[1] }

  // The library's search isn't proved, and giving up on a route too soon could cost valves.
  if stranded_meters(map) is not none { panic("the library finds a route if there is one") }
  none
}
