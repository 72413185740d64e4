// Finds the cheapest acceptable closure, by branch and bound over minimum cuts.
//
// Treat every zone that needs gas as if it were a source, and take the minimum cut that's nearest
// to the damage. No acceptable closure costs less. Nor is anything lost by keeping gas in all the
// zones that this cut spares: adding them to what another closure spares never takes more valves,
// because the size of a cut is submodular. So if the spared zones are all joined to the supply,
// that cut is the answer.
//
// Otherwise some of them form an island, which holds a protected customer but has no source. The
// search takes an island or the supply as its lead, picks a zone beside that, and tries keeping its
// gas. Then it gives that zone up, and picks another. Each zone that's kept makes the minimum cut
// larger, which bounds the depth.
import graph { Graph, UnionFind }
import ./arcs
import ./goals { Bound, Goal, valves_first }
import ./min_cut
import ./sides { is_contender, is_in, is_settled, is_well_formed, stands_for, takes_at_least }
import ./timing { TimeLeft }
import ./zones { Crossing, ZoneMap, damaged_zone, supply_zone }

part lead, outage, proofs/lifelines, proofs/outage, proofs/search

// Fewer valves always win, and the meters that are left without gas break a tie.
data Cost { valves: Int, meters: Int }
Cost is Ordered

fn Cost.plus(self, other: Cost) -> Cost {
  Cost { valves: @valves + other.valves, meters: @meters + other.meters }
}

fn Cost.minus(self, other: Cost) -> Cost {
  Cost { valves: @valves - other.valves, meters: @meters - other.meters }
}

// The limit that allows any cut of at most so many valves.
fn more_than(valves: Size) -> Cost { Cost { valves: valves + 1, meters: 0 } }

fn no_limit(map: ZoneMap) -> Cost { more_than(map.crossings.size) }

pub data Cut { links: List<Size>, meters: Size }

fn Cut.cost(self) -> Cost { Cost { valves: @links.size, meters: @meters } }

pub spec fn Cut.bound(self, goal: Goal) -> Bound {
  Bound { goal, valves: @links.size, meters: @meters }
}

// Whether no contender is better than a cut, nor has fewer valves if the cut has too many.
pub spec fn is_best(cut: Cut, map: ZoneMap, goal: Goal) -> Bool {
  has_too_many = goal is :within(max_valves) and cut.links.size > max_valves
  takes_at_least(map, cut.bound(goal))
    and if has_too_many { takes_at_least(map, cut.bound(:fewest_valves)) }
}

// Returns the cut to make, or none if some zone that needs gas can't have it. Once time is up, this
// sets `was_stopped`, and settles for an acceptable closure that may not be the best. If it finds
// none within the goal's number of valves, it returns the one with the fewest.
pub fn best_closure(
  take map: ZoneMap,
  goal: Goal,
  edit was_stopped: Bool,
  time_left: fn() -> TimeLeft,
) -> Cut? {
  proved require is_well_formed(map)
  claim if result is some(cut) { was_stopped or is_best(cut, old map, goal) }

  match goal {
    :fewest_valves => cheapest_cut(map, no_limit(map), edit was_stopped, time_left)
    :least_outage => gentlest_cut(map, no_limit(map), edit was_stopped, time_left)
    :within(max_valves) => best_cut_within(map, max_valves, edit was_stopped, time_left)
  }
}

// Whether a cut is within the limit and no contender costs less, or if there's no cut, whether none
// costs less than the limit.
spec fn is_unbeaten(found: Cut?, map: ZoneMap, limit: Cost) -> Bool {
  is_within(found, limit) and takes_at_least(map, bound_or(found, limit))
}

spec fn is_within(found: Cut?, limit: Cost) -> Bool {
  cut = found else return true
  valves_first(limit.valves, limit.meters).is_beaten_by(cut.links.size, cut.meters)
}

spec fn bound_or(found: Cut?, limit: Cost) -> Bound {
  if found is some(cut) {
    cut.bound(:fewest_valves)
  } else {
    valves_first(limit.valves, limit.meters)
  }
}

// Returns the cheapest acceptable cut, if that costs less than `limit`.
//
// While time is short, the search calls `pause` before each step, and lends it `time_left`. The
// pause may do other work, and returns whether time ran out during that.
fn cheapest_cut(
  take map: ZoneMap,
  limit: Cost,
  edit was_stopped: Bool,
  time_left: fn() -> TimeLeft,
  pause: fn(fn() -> TimeLeft) -> Bool = no_pause,
) -> Cut? {
  proved require is_well_formed(map)
  claim was_stopped or (not old was_stopped and is_unbeaten(result, old map, limit))

  map = with_spared_zones_merged(map)

  // Whatever could be found here is matched by a closure that has been considered already.
  if map.zones.any(zone => zone.needs_gas and zone.is_given_up) { return none }

  (rest, districts) = map.districts()
  var cut = cut_around_needs(rest)
  bounds = districts.map(district => lower_bound(district))
  var bound = cut.cost().plus(Cost { valves: bounds.sum(), meters: 0 })

  // The least that each district is known to cost.
  spec all_districts = districts
  spec var valves = bounds
  spec var meters = bounds.map(_ => 0)
  spec of_rest = cut.cost()
  proof settled_takes_its_cut(rest)
  prove sides.are_bounds(sides.Bounds { valves, meters }, districts)
  prove meters.sum() == 0
  proof bounds_add_up(map, rest, districts, of_rest, valves, meters)
  if bound >= limit { return none }

  for at, district in take districts {
    invariant bound.valves == of_rest.valves + valves.sum()
    invariant bound.meters == of_rest.meters + meters.sum() and bound.meters == cut.meters
    invariant meters.size == bounds.size and every later in at..meters.size { meters[later] == 0 }
    invariant bound.valves == cut.links.size + bounds[at..].sum()
    invariant was_stopped
      or (not old was_stopped
        and bound < limit
        and sides.are_bounds(sides.Bounds { valves, meters }, all_districts))

    others = bound.minus(Cost { valves: bounds[at], meters: 0 })
    answer = feed_island(district, limit.minus(others), edit was_stopped, time_left, pause)
    spec least = bound_or(answer, limit.minus(others))
    spec valves = valves.with_item_at(at, least.valves)
    spec meters = meters.with_item_at(at, least.meters)
    prove if not was_stopped {
      takes_at_least(
        map,
        valves_first(of_rest.valves + valves.sum(), of_rest.meters + meters.sum()),
      )
    } by {
      bounds_add_up(map, rest, all_districts, of_rest, valves, meters)
    }

    found = try answer
    bound = others.plus(found.cost())
    cut.links.extend(found.links)
    cut.meters += found.meters
  }

  cut
}

fn no_pause(_time_left: fn() -> TimeLeft) -> Bool { false }

// Tries each zone beside the lead as the next one to keep its gas.
fn feed_island(
  take map: ZoneMap,
  limit: Cost,
  edit was_stopped: Bool,
  time_left: fn() -> TimeLeft,
  pause: fn(fn() -> TimeLeft) -> Bool,
) -> Cut? {
  proved require is_well_formed(map)
  claim was_stopped or (not old was_stopped and is_unbeaten(result, old map, limit))

  if mark_lifelines(edit map) {
    return cheapest_cut(map, limit, edit was_stopped, time_left, pause)
  }

  spec start = map
  map.lead = choose_lead(map)
  var best: Cut? = none
  while next_from_lead(map) is some(zone) {
    invariant was_stopped
      or (not old was_stopped
        and is_within(best, limit)
        and leaves_out_none_below(map, start, bound_or(best, limit)))

    was_stopped = was_stopped or match time_left() {
      :plenty => false
      :short => pause(time_left)
      :up => true
    }

    if was_stopped { return best else widest_cut(map, limit) }

    to_beat = best?.cost() else limit
    spec before = map
    best = cheapest_cut(with_gas_in(copy map, zone), to_beat, edit was_stopped, time_left, pause)
      else best
    map.zones[zone].is_given_up = true

    // A contender that has this zone was just matched, and one that hasn't is still a contender.
    prove if not was_stopped { leaves_out_none_below(map, before, bound_or(best, limit)) }
  }

  best
}

// The cut that leaves gas wherever it may go, if that's acceptable and costs less than `limit`.
fn widest_cut(take map: ZoneMap, limit: Cost) -> Cut? {
  // allow(slow-guard): the check is of a list with one item.
  is_reached = routes(map).reached([supply_zone])
  for at, edit zone in map.zones {
    if zone.needs_gas and not is_reached[at] { return none }
    zone.needs_gas = is_reached[at]
  }

  cut = cut_around_needs(map)
  if cut.cost() < limit { cut } else { none }
}

// A zone needs gas too if every route to an island goes through it. Returns whether there were any
// such zones. Without this, a long spur would take a minimum cut for each of its zones.
fn mark_lifelines(edit map: ZoneMap) -> Bool {
  claim if is_well_formed(old map) { is_well_formed(map) and stands_for(map, old map) }

  dominators = routes(map).dominators(supply_zone)
  upstream =
    List.filled_by(map.zones.size, zone => dominators.immediate_dominator(zone) else supply_zone)
  if not are_lifelines(map, upstream) { panic("the library finds the dominators") }

  proof contenders_keep_lifelines(map, upstream)
  var found_any = false
  for island in 0..map.zones.size {
    invariant only_adds_lifelines(map, old map)

    var zone = island
    while map.zones[zone].needs_gas and not map.zones[upstream[zone]].needs_gas {
      zone = upstream[zone]
      map.zones[zone].needs_gas = true
      found_any = true
    }
  }

  proof sides.same_meters_lose_alike(map.zones, (old map).zones)
  found_any
}

// Checks that every route to a zone goes through the one that's `upstream` of it. That's so if a
// route can only get past an upstream zone by entering it.
fn are_lifelines(map: ZoneMap, upstream: [Size]) -> Bool {
  claim if result { is_dominator_tree(map, upstream) }

  upstream[supply_zone] == supply_zone and map.crossings.all(crossing => {
    (from, to) = (crossing.from, crossing.to)
    not is_usable(map, crossing)
      or upstream[from] == to
      or upstream[to] == from
      or upstream[from] == upstream[to]
  })
}

// No acceptable cut of a district takes fewer valves than this. Its island has to grow past the
// last minimum cut, which takes at least one more valve but may save every meter.
fn lower_bound(district: ZoneMap) -> Int {
  claim if is_well_formed(district) and is_settled(district) and sides.has_island(district) {
    takes_at_least(district, valves_first(result, 0))
  }

  proof island_takes_one_more(district)
  cut_around_needs(district).links.size + 1
}

// Merges the neighboring zones that the minimum cut spares. Each group holds a zone that needs gas,
// unless it has no valves at all, so the minimum cut is then the one around the zones that need
// gas.
fn with_spared_zones_merged(take map: ZoneMap) -> ZoneMap {
  claim if is_well_formed(old map) {
    is_well_formed(result) and is_settled(result) and stands_for(result, old map)
  }

  is_spared = min_cut.spared_zones(map)
  var sets = UnionFind.new()
  for crossing in map.crossings {
    invariant every side: List<Bool> {
      if side.size == map.zones.size and sides.is_sealed_in(map, side, is_spared) {
        zones.respects(side, sets)
      }
    }

    if is_spared[crossing.from] and is_spared[crossing.to] {
      _ = sets.union(crossing.from, crossing.to)
    }
  }

  merged = map.merged(sets)
  prove if is_well_formed(map) { is_settled(merged) and stands_for(merged, map) } by {
    sides.contenders_keep_spared_together(map, is_spared)
    zones.merger_stands_for(merged, map, sets)
    zones.merger_settles(merged, map, sets, is_spared)
  }

  merged
}

// The cut that leaves gas in just the zones that need it.
fn cut_around_needs(map: ZoneMap) -> Cut {
  claim result.links.size == sides.valves_around(map, sides.needs(map))
  claim result.meters == sides.meters_outside(map.zones, sides.needs(map))

  Cut {
    links: map.crossings
      .filter(crossing => map.zones[crossing.from].needs_gas != map.zones[crossing.to].needs_gas)
      .map(crossing => crossing.link),
    meters: map.zones.sum(zone => if zone.needs_gas { 0 } else { zone.meters }),
  }
}

// A flag for each zone, which is set if gas has no way to get there.
fn stranded_zones(map: ZoneMap) -> List<Bool> {
  claim result.size == map.zones.size
  claim every side: List<Bool> {
    if is_well_formed(map) and is_contender(map, side) {
      every zone in 0..side.size { not (side[zone] and result[zone]) }
    }
  }

  is_stranded = arcs.unreached(map.zones.size, usable_arcs(map), supply_zone)
  proof contenders_strand_nothing(map, is_stranded)
  is_stranded
}

// The ways that gas may go.
fn routes(map: ZoneMap) -> Graph {
  claim result.node_count == map.zones.size

  Graph.from_edges(map.zones.size, usable_arcs(map)) else panic("crossings join known zones")
}

fn usable_arcs(map: ZoneMap) -> List<(Int, Int)> {
  claim every side: List<Bool> {
    if arcs.never_enter(result, side) { is_closed_off(map, map.crossings, side) }
  }

  var usable = List<(Int, Int)>()
  for crossing in map.crossings {
    if is_usable(map, crossing) {
      usable.push((crossing.from, crossing.to))
      usable.push((crossing.to, crossing.from))
    }
  }

  usable
}

// Gas has to avoid the damaged zone, and those that were given up.
fn is_usable(map: ZoneMap, crossing: Crossing) -> Bool {
  claim result == (may_have_gas(map, crossing.from) and may_have_gas(map, crossing.to))

  [crossing.from, crossing.to].all(zone => zone != damaged_zone and not map.zones[zone].is_given_up)
}

fn with_gas_in(take map: ZoneMap, zone: Size) -> ZoneMap {
  claim every side: List<Bool> {
    sides.meters_outside(result.zones, side) == sides.meters_outside((old map).zones, side)
  }

  map.zones[zone].needs_gas = true
  map
}
