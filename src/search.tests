// Compares the search with trying every set of zones, on maps that are made to be hard for it.
import random
import ./timing
import ./zones { Crossing, Zone }

// Protected zones lie behind several streets that each have valves to the damage, so there are many
// ways to feed them, at nearly the same cost.
fn hard_map(seed: u64) -> ZoneMap {
  var rng = random.new(seed)
  var map = ZoneMap { zones: [Zone { needs_gas: true }, Zone {}], crossings: [] }
  streets = rng.between(3, 8)
  for street in 2..2 + streets {
    map.zones.push(Zone { meters: rng.below(3) })
    for _ in 0..rng.between(1, 5) { map.join(street, damaged_zone) }
    map.join(street, if street == 2 or rng.chance(0.5) { supply_zone } else { street - 1 })
    if street > 2 and rng.chance(0.3) { map.join(street, rng.between(2, street - 1)) }
  }

  for clinic in 2 + streets..2 + streets + rng.between(1, 4) {
    map.zones.push(Zone { meters: 1, needs_gas: true })
    for _ in 0..rng.between(2, 3) { map.join(clinic, 2 + rng.below(streets)) }
  }

  map
}

// A square town whose streets meet at crossroads or in T-junctions. The damage covers `damaged`
// junctions in a row, from the middle eastward.
data Streets { size: Int, damaged: Int, has_tees: Bool, source: (Int, Int) }

fn Streets.zone(self, at: (Int, Int)) -> Size {
  (x, y) = at
  if at == @source { return supply_zone }
  if y == @size / 2 and y <= x < y + @damaged { damaged_zone } else { 2 + y * @size + x }
}

fn Streets.zone_map(self, protected: [(Int, Int)]) -> ZoneMap {
  var map = ZoneMap { zones: [Zone { needs_gas: true }, Zone {}], crossings: [] }
  map.zones.grow_by(@size * @size, Zone {})
  for y in 0..@size {
    for x in 0..@size {
      if x + 1 < @size { map.join(@zone((x, y)), @zone((x + 1, y))) }
      if y + 1 < @size and (not @has_tees or (x + y) % 2 == 0) {
        map.join(@zone((x, y)), @zone((x, y + 1)))
      }
    }
  }

  for at in protected { map.zones[@zone(at)].needs_gas = true }
  map
}

fn ZoneMap.join(edit self, from: Size, to: Size) {
  @crossings.push(Crossing { from, to, link: @crossings.size })
}

// The valves closed and the meters without gas, or none if the closure isn't acceptable.
fn ZoneMap.outcome(self, is_closed: [Bool]) -> (Int, Int)? {
  var has_gas = List.filled_by(@zones.size, at => at == supply_zone)
  while @crossings.first_where(
    each => not is_closed[each.link] and has_gas[each.from] != has_gas[each.to]
  ) is some(crossing) {
    has_gas[crossing.from] = true
    has_gas[crossing.to] = true
  }

  if has_gas[damaged_zone] { return none }
  var meters = 0
  for at, zone in @zones {
    if zone.needs_gas and not has_gas[at] { return none }
    if not has_gas[at] { meters += zone.meters }
  }

  (is_closed.count(closed => closed), meters)
}

fn ZoneMap.outcome_of(self, cut: Cut?) -> (Int, Int)? {
  closed = (try cut).links
  @outcome(@crossings.map(crossing => closed.has(crossing.link)))
}

fn ZoneMap.best_outcome(self) -> (Int, Int)? { @outcomes().min() }

fn ZoneMap.outcomes(self) -> List<(Int, Int)> {
  var sides: List<List<Bool>> = [@zones.map(zone => zone.needs_gas)]
  for at in damaged_zone + 1..@zones.size {
    if @zones[at].needs_gas { continue }
    sides += sides.map(side => List.filled_by(side.size, other => side[other] or other == at))
  }

  sides.filter_map(side => @outcome(@crossings.map(each => side[each.from] != side[each.to])))
}

test "finds the fewest valves, and then the fewest meters" {
  for seed in 0..5000 {
    map = hard_map(u64(seed))
    var was_stopped = false
    expect map.outcome_of(best_closure(map, :fewest_valves, edit was_stopped, () => :plenty))
      == map.best_outcome()
    expect not was_stopped
  }
}

test "finds the fewest meters for each number of valves, and then the fewest valves" {
  for seed in 0..1500 {
    map = hard_map(u64(seed))
    outcomes = map.outcomes().sorted_by(((valves, meters)) => (meters, valves))
    fewest = outcomes.min() else panic("every zone has a route to the supply")
    var was_stopped = false
    expect map.outcome_of(best_closure(map, :least_outage, edit was_stopped, () => :plenty))
      == outcomes[0]
    for max_valves in fewest.0 - 1..=outcomes[0].0 {
      expected = outcomes.first_where(((valves, _)) => valves <= max_valves) else fewest
      expect map.outcome_of(best_closure(map, :within(max_valves), edit was_stopped, () => :plenty))
        == expected
    }

    expect not was_stopped
  }
}

test "a limit is kept by all the districts together" {
  for seed in 0..5000 {
    map = hard_map(u64(seed))
    (valves, meters) = map.best_outcome() else panic("every zone has a route to the supply")
    var was_stopped = false
    expect cheapest_cut(map, Cost { valves, meters }, edit was_stopped, () => :plenty) is none
    expect cheapest_cut(map, Cost { valves, meters: meters + 1 }, edit was_stopped, () => :plenty)
      is not none
  }
}

test "is acceptable wherever it's stopped" (seed: u64, allowed: u8, max_valves: u8) {
  map = hard_map(seed)
  goal = each(Goal.fewest_valves, :least_outage, :within(max_valves % 24))
  var elapsed = 0s, was_stopped = false
  cut = best_closure(map, goal, edit was_stopped, () => {
    elapsed += 1s
    timing.time_left(elapsed, 1s * (allowed % 16 + 1))
  })

  expect map.outcome_of(cut) is not none
}

test "the widest cut is refused if it leaves an island without gas" {
  var map = ZoneMap {
    zones: [Zone { needs_gas: true }, Zone {}, Zone {}, Zone { needs_gas: true }],
    crossings: [],
  }

  for zone in [supply_zone, damaged_zone, 3] { map.join(2, zone) }
  limit = Cost { valves: 9, meters: 0 }
  expect widest_cut(map, limit) == Cut { links: [1], meters: 0 }

  map.zones[2].is_given_up = true
  expect widest_cut(map, limit) is none
}

test "the check of the lifelines refuses a zone that some route avoids" {
  // Zone 4 is reached through zone 2 or zone 3, and zone 5 only through zone 4.
  var map = ZoneMap { zones: [Zone { needs_gas: true }] + List.filled(5, Zone {}), crossings: [] }
  for (from, to) in [(0, 2), (0, 3), (2, 4), (3, 4), (4, 5), (5, 1), (1, 0)] { map.join(from, to) }
  expect are_lifelines(map, [0, 0, 0, 0, 0, 4])
  expect not are_lifelines(map, [0, 0, 0, 0, 2, 4])

  map.zones[3].is_given_up = true
  expect are_lifelines(map, [0, 0, 0, 0, 2, 4])
}

// A search's cut, and how long it took if each of its steps takes a second.
fn timed(map: ZoneMap, goal: Goal, limit: Duration) -> (Cut, Duration) {
  var elapsed = 0s, was_stopped = false
  cut = best_closure(map, goal, edit was_stopped, () => {
    elapsed += 1s
    timing.time_left(elapsed, limit)
  }) else panic("every zone has a route to the supply")

  (cut, elapsed)
}

// A town with one customer near the source and one far from it, of whom one is protected. If that's
// the near one, the fewest valves are much quicker to find than the least outage. Otherwise they're
// slower.
fn town_of_two(seed: u64, is_near_protected: Bool) -> ZoneMap {
  var rng = random.new(seed)
  streets = Streets { size: 24, damaged: rng.between(8, 10), has_tees: false, source: (2, 2) }
  near = (rng.between(3, 4), rng.between(3, 4))
  far = (rng.between(12, 23), rng.between(18, 23))
  var map = streets.zone_map([if is_near_protected { near } else { far }])
  for at in [near, far] { map.zones[streets.zone(at)].meters = 1 }
  map
}

test "five times as long as the fewest valves take is enough for a plan within any number" {
  map = town_of_two(u64(each(0..10)), is_near_protected: true)
  (fewest, took) = timed(map, :fewest_valves, 1000h)
  for max_valves in fewest.links.size..=24 {
    expect timed(map, :within(max_valves), (took + 1s) * 5).0.links.size <= max_valves
  }
}

test "a number of valves that allows the least outage takes no longer than that does" {
  map = town_of_two(u64(each(0..4)), is_near_protected: false)
  (gentlest, took) = timed(map, :least_outage, 1000h)
  (cut, within_took) = timed(map, :within(gentlest.links.size), took * 2)
  expect cut.cost() == gentlest.cost() and within_took <= took
}

test "the search for the least outage loses nothing by its pause for the fewest valves" {
  map = town_of_two(u64(each(0..4)), is_near_protected: true)
  (gentlest, took) = timed(map, :least_outage, 1000h)
  limit = took + timed(map, :fewest_valves, 1000h).1 + 1s
  (cut, within_took) = timed(map, :within(gentlest.links.size), limit)
  expect cut == gentlest and within_took < limit
}

test "a search that paused and wasn't stopped still finds the best cut" {
  for seed in 0..500 {
    map = hard_map(u64(seed))
    for max_valves in 0..24 {
      var was_stopped = false
      expect best_closure(map, :within(max_valves), edit was_stopped, () => :short)
        == best_closure(map, :within(max_valves), edit was_stopped, () => :plenty)
      expect not was_stopped
    }
  }
}

// The same map, as it would be from a description whose lines are in another order.
fn ZoneMap.shuffled(self, edit rng: random.Rng) -> ZoneMap {
  var numbers = List.filled_by(@zones.size, zone => zone), map = copy self
  rng.shuffle(edit numbers[damaged_zone + 1..])
  for at, zone in @zones { map.zones[numbers[at]] = zone }
  for edit crossing in map.crossings {
    crossing = Crossing { ..crossing, from: numbers[crossing.from], to: numbers[crossing.to] }
  }

  rng.shuffle(edit map.crossings)
  map
}

test "no order of a town's lines takes twice as long as another" {
  var rng = random.new(u64(each(0..8)))
  var places = [(1, 1), (28, 27), (rng.between(8, 20), rng.between(7, 10))]
  rng.shuffle(edit places)
  has_tees = rng.chance(0.5)
  streets = Streets {
    size: 30,
    damaged: if has_tees { 13 } else { 8 },
    has_tees,
    source: places[0],
  }

  map = streets.zone_map(places[1..])

  (best, took) = timed(map, :fewest_valves, 1000h)
  for _ in 0..3 {
    (cut, shuffled_took) = timed(map.shuffled(edit rng), :fewest_valves, took * 2)
    expect took / 2 < shuffled_took < took * 2 and cut.cost() == best.cost()
  }
}
