// The searches that put the size of the outage first.
part of search

// Of the cuts that have the smallest possible outage, returns one with the fewest valves, if that
// costs less than `limit`. They're the cuts that would be acceptable if every customer who can keep
// their gas were protected.
fn gentlest_cut(
  take map: ZoneMap,
  limit: Cost,
  edit was_stopped: Bool,
  time_left: fn() -> TimeLeft,
  pause: fn(fn() -> TimeLeft) -> Bool = no_pause,
) -> Cut? {
  proved require is_well_formed(map)
  claim if old was_stopped { was_stopped }
  claim if result is some(cut) {
    was_stopped or (is_within(cut, limit) and takes_at_least(old map, cut.bound(:least_outage)))
  }

  is_stranded = stranded_zones(map)
  least = meters_in(map, is_stranded)
  for at, edit zone in map.zones {
    if zone.meters > 0 and not is_stranded[at] { zone.needs_gas = true }
  }

  spec protected = map
  cut = try cheapest_cut(map, limit, edit was_stopped, time_left, pause)
  if cut.meters != least { panic("a cut leaves gas in every zone that needs it") }
  prove if not was_stopped { takes_at_least(old map, cut.bound(:least_outage)) } by {
    protecting_all_is_gentlest(old map, protected, is_stranded, cut)
  }

  cut
}

// Returns the best cut of at most `max_valves`, or if there's none, the one with the fewest valves.
fn best_cut_within(
  take map: ZoneMap,
  max_valves: Size,
  edit was_stopped: Bool,
  time_left: fn() -> TimeLeft,
) -> Cut? {
  proved require is_well_formed(map)
  claim if result is some(cut) { was_stopped or is_best(cut, old map, :within(max_valves)) }

  // Stage 1 looks for the least outage, since that's usually much the quickest of the three
  // searches. But it may find nothing within the number, so when time runs short, it pauses for a
  // fallback.
  var fallback = Fallback { map }
  gentlest = gentlest_cut(
    copy map,
    more_than(max_valves),
    edit was_stopped,
    time_left,
    pause: clock => fallback.find(clock),
  )

  // No other cut has a smaller outage, so this one wins even if time ran out.
  if gentlest is not none { return gentlest }

  // Stage 2 finds the fewest valves. It runs even if the pause has found them, so that a cut that's
  // called best never rests on the fallback, of which nothing is proved. If time runs out, here or
  // earlier, the cheaper of the two wins, whether or not it's within the number.
  var best = try cheapest_cut(copy map, no_limit(map), edit was_stopped, time_left)
  if was_stopped {
    return if fallback.cut is some(cut) and cut.cost() < best.cost() { cut } else { best }
  }

  // Stage 3 spends any spare valves on a smaller outage. If time runs out, its best so far wins.
  if best.links.size <= max_valves {
    reduce_outage(map, max_valves, edit best, edit was_stopped, time_left)
  }

  best
}

// The cut of a map that has the fewest valves, once a pause has looked for it.
type Fallback { map: read ZoneMap, cut: Cut? = none }
  claim is_well_formed(@map)

// Searches for the cut, unless that's done already. Returns whether time ran out, in which case the
// cut is the best that was found by then.
fn Fallback.find(edit self, time_left: fn() -> TimeLeft) -> Bool {
  if @cut is not none { return false }
  var was_stopped = false
  @cut = cheapest_cut(copy @map, no_limit(@map), edit was_stopped, time_left)
  was_stopped
}

// Replaces `best` with any cut of at most `max_valves` that has a smaller outage, or the same
// outage and fewer valves.
//
// This branches as `feed_island` does, but when no island is left, it goes on to the zones beside
// the supply. It can't take districts apart, since they compete for the valves.
fn reduce_outage(
  take map: ZoneMap,
  max_valves: Size,
  edit best: Cut,
  edit was_stopped: Bool,
  time_left: fn() -> TimeLeft,
) {
  proved require is_well_formed(map), best.links.size <= max_valves
  claim best.links.size <= max_valves and is_no_harsher(best, old best)
  claim was_stopped
    or (not old was_stopped and takes_at_least(old map, best.bound(:within(max_valves))))

  map = with_spared_zones_merged(map)
  if map.zones.any(zone => zone.needs_gas and zone.is_given_up) { return }

  cut = cut_around_needs(map)
  valves = cut.links.size
  has_island = map.zones[damaged_zone + 1..].any(zone => zone.needs_gas)
  if not has_island and valves <= max_valves and best.is_harsher_than(cut.cost()) { best = cut }

  // Any other cut from here takes at least one more valve.
  spec goal = Goal.within(max_valves)
  proof growing_takes_one_more(map)
  if valves >= max_valves { return }
  if has_island and mark_lifelines(edit map) {
    return reduce_outage(map, max_valves, edit best, edit was_stopped, time_left)
  }

  spec (start, first_best) = (map, best)
  map.lead = if has_island { choose_lead(map) } else { none }
  while stranded_meters(map) is some(meters)
      and best.is_harsher_than(Cost { valves: valves + 1, meters }) {
    invariant best.links.size <= max_valves and is_no_harsher(best, first_best)
    invariant was_stopped
      or (not old was_stopped and leaves_out_none_below(map, start, best.bound(goal)))

    was_stopped = was_stopped or time_left() == :up
    if was_stopped { return }

    next = if has_island { next_from_lead(map) } else { next_beside_supply(map) }
    zone = next else panic("a better cut would keep gas in another zone")
    spec before = map
    reduce_outage(with_gas_in(copy map, zone), max_valves, edit best, edit was_stopped, time_left)
    map.zones[zone].is_given_up = true

    // A contender that has this zone was just matched, and one that hasn't is still a contender.
    proof sides.same_meters_lose_alike(before.zones, start.zones)
    prove if not was_stopped { leaves_out_none_below(map, before, best.bound(goal)) }
  }

  proof sides.same_meters_lose_alike(map.zones, start.zones)
}

fn Cut.is_harsher_than(self, other: Cost) -> Bool {
  @meters > other.meters or (@meters == other.meters and @links.size > other.valves)
}

// The meters that gas has no way to get to, or none if it can't get to a zone that needs it.
fn stranded_meters(map: ZoneMap) -> Int? {
  claim every side: List<Bool> {
    if is_well_formed(map) and is_contender(map, side) {
      result is some(meters) and sides.meters_outside(map.zones, side) >= meters
    }
  }

  is_stranded = stranded_zones(map)
  for at, zone in map.zones {
    if zone.needs_gas and is_stranded[at] { return none }
  }

  prove every side: List<Bool> {
    if is_well_formed(map) and is_contender(map, side) {
      sides.meters_outside(map.zones, side) >= sides.meters_outside(map.zones, all_but(is_stranded))
    }
  } by {
    sides.wider_loses_less(map.zones, side, all_but(is_stranded))
  }

  meters_in(map, is_stranded)
}

fn meters_in(map: ZoneMap, is_counted: [Bool]) -> Int {
  require is_counted.size == map.zones.size
  claim result == sides.meters_outside(map.zones, all_but(is_counted))

  var meters = 0
  for at, zone in map.zones {
    if is_counted[at] { meters += zone.meters }
  }

  meters
}

// The zone with the most meters, of those that gas may enter straight from the supply.
fn next_beside_supply(map: ZoneMap) -> Size? {
  map.crossings
    .filter(crossing => min(crossing.from, crossing.to) == supply_zone and is_usable(map, crossing))
    .map(crossing => max(crossing.from, crossing.to))
    .max_by(zone => map.zones[zone].meters)
}
