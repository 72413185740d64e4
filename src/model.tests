// A slow and obvious model of the spec, which shares no code with the program, and random towns to
// try it on.
import random
import ./goals { Goal }

// A valve on a pipe, at its end by a junction.
pub data Tap { pipe: Int, junction: Int, is_stuck: Bool }
pub data Home { place: Int, is_protected: Bool, meters: Int = 1 }

// The first places are the junctions, and the rest are the pipes. Pipe 0 is damaged.
pub data Town {
  junctions: Int,
  pipes: List<(Int, Int)> = [],
  valves: List<Tap> = [],
  sources: List<Int> = [],
  customers: List<Home> = [],
  named: List<Int> = [],     // The valves that a plan has to include.
  is_tangled: Bool = false,  // It has too many valves to try every set, but its splits will do.
}

// A town with anything anywhere: stuck valves, valves in series, and parts that aren't connected.
pub fn untidy_town(seed: u64) -> Town {
  var rng = random.new(seed)
  var town = Town { junctions: rng.between(2, 6) }
  for _ in 0..rng.between(1, 8) { town.add_pipe(edit rng, rng.below(town.junctions)) }
  for _ in 0..rng.between(0, 12) {
    pipe = rng.below(town.pipes.size)
    junction = if rng.chance(0.5) { town.pipes[pipe].0 } else { town.pipes[pipe].1 }
    town.valves.push(Tap { pipe, junction, is_stuck: rng.chance(0.3) })
  }

  piped = List.filled_by(town.place_count(), place => place).filter(place => town.is_piped(place))
  for _ in 0..rng.between(1, 2) { town.sources.push(piped[rng.below(piped.size)]) }
  for _ in 0..rng.between(0, 5) {
    town.customers.push(Home {
      place: rng.below(town.place_count()),
      is_protected: rng.chance(0.25),
    })
  }

  town.add_meters(edit rng)
  town
}

// A town with a valve on every pipe and many around the damage, so that protected customers often
// cost extra closures. The damaged pipe hangs from junction 1, and the source is at junction 2.
pub fn tangled_town(seed: u64) -> Town {
  var rng = random.new(seed)
  var town = Town { junctions: rng.between(6, 12), pipes: [(0, 1)], sources: [2], is_tangled: true }
  for junction in 3..town.junctions {
    town.pipes.push((junction, rng.between(2, junction - 1)))
    for _ in 0..rng.between(0, 2) { town.pipes.push((junction, 1)) }
    town.customers.push(Home { place: junction, is_protected: rng.chance(0.2) })
  }

  for _ in 0..rng.between(0, 5) {
    from = rng.between(2, town.junctions - 2)
    town.pipes.push((from, rng.between(from + 1, town.junctions - 1)))
  }

  town.fit_valves()
  town.add_meters(edit rng)
  town
}

// Puts a working valve on every pipe but the damaged one.
pub fn Town.fit_valves(edit self) {
  for pipe in 1..@pipes.size {
    @valves.push(Tap { pipe, junction: @pipes[pipe].0, is_stuck: false })
  }
}

// The town with up to three of its valves named.
pub fn Town.with_named_valves(take self, seed: u64) -> Town {
  var rng = random.new(~seed)
  for _ in 0..min(@valves.size, rng.between(1, 3)) { @named.push_unique(rng.below(@valves.size)) }
  self
}

pub fn Town.valve_names(self) -> List<Text> { @named.map(at => "v{at}") }

// The number of a valve or a customer, from its name in a town's description, such as v3 or c0.
pub fn number_in(name: Str) -> Int {
  name[1..].to_int() else panic("a town's valves and customers are numbered")
}

pub fn Town.named_and_stuck(self) -> List<Int> {
  @named.filter(at => @valves[at].is_stuck).sorted()
}

fn Town.add_meters(edit self, edit rng: random.Rng) {
  for edit home in @customers {
    if rng.chance(0.5) { home.meters = rng.between(2, 9) }
  }
}

fn Town.add_pipe(edit self, edit rng: random.Rng, from: Int) {
  @pipes.push((from, (from + rng.between(1, @junctions - 1)) % @junctions))
}

pub fn Town.place_count(self) -> Int { @junctions + @pipes.size }

// Whether a source may be at a place.
pub fn Town.is_piped(self, place: Int) -> Bool {
  place >= @junctions or @pipes.any(((from, to)) => from == place or to == place)
}

fn Town.place_name(self, place: Int) -> Text {
  if place < @junctions { "j{place}" } else { "p{place - @junctions}" }
}

pub fn Town.description(self) -> Text {
  var text = ""
  for at in 0..@junctions { text.add("junction j{at}\n") }
  for at, (from, to) in @pipes { text.add("pipe p{at} j{from} j{to}\n") }
  for at, valve in @valves {
    text.add(
      "valve v{at} p{valve.pipe} j{valve.junction} {if valve.is_stuck { "stuck" } else { "" }}\n"
    )
  }

  for at, place in @sources { text.add("source s{at} {@place_name(place)}\n") }
  for at, home in @customers {
    text.add("customer c{at} {@place_name(home.place)}")
    if home.is_protected { text.add(" protected") }
    if home.meters > 1 { text.add(" meters {home.meters}") }
    text.add("\n")
  }

  text
}

fn Town.gas(self, closed: [Int]) -> List<Bool> {
  var has_gas = List.filled_by(@place_count(), place => @sources.has(place))
  var open_ends = List<(Int, Int)>()
  for pipe, (from, to) in @pipes {
    for junction in [from, to] {
      if not closed.any(at => @valves[at].pipe == pipe and @valves[at].junction == junction) {
        open_ends.push((@junctions + pipe, junction))
      }
    }
  }

  while open_ends.first_where(((a, b)) => has_gas[a] != has_gas[b]) is some((a, b)) {
    has_gas[a] = true
    has_gas[b] = true
  }

  has_gas
}

pub fn Town.is_acceptable(self, closed: [Int]) -> Bool {
  has_gas = @gas(closed)
  closed.all(at => not @valves[at].is_stuck)
    and @named.all(at => closed.has(at))
    and not has_gas[@junctions]
    and @customers.all(home => has_gas[home.place] or not home.is_protected)
}

pub fn Town.cut_off(self, closed: [Int]) -> List<Text> {
  (before, after) = (@gas([]), @gas(closed))
  var names = List<Text>()
  for at, home in @customers {
    if before[home.place] and not after[home.place] { names.push("c{at}") }
  }

  names
}

pub fn Town.outage(self, closed: [Int]) -> Int {
  (before, after) = (@gas([]), @gas(closed))
  @customers.filter(home => before[home.place] and not after[home.place]).sum(home => home.meters)
}

pub fn Town.never_supplied(self) -> List<Text> {
  has_gas = @gas([])
  List
    .filled_by(@customers.size, at => at)
    .filter(at => not has_gas[@customers[at].place])
    .map(at => "c{at}")
}

// Whether a place has a path to the damage even when every working valve is closed.
pub fn Town.is_exposed(self, place: Int) -> Bool {
  leak = Town { ..self, sources: [@junctions] }
  leak.gas(@working_valves())[place]
}

fn Town.working_valves(self) -> List<Int> {
  List.filled_by(@valves.size, at => at).filter(at => not @valves[at].is_stuck)
}

// A better closure has a lower rank, and one with too many valves has none.
pub fn Town.rank(self, closed: [Int], goal: Goal) -> (Int, Int)? {
  match goal {
    :fewest_valves => (closed.size, @outage(closed))
    :least_outage => (@outage(closed), closed.size)
    :within(max_valves) if closed.size <= max_valves => (@outage(closed), closed.size)
    :within(_) => none
  }
}

// The best rank among those of the closures that are acceptable.
pub fn Town.best_rank(self, closures: [List<Int>], goal: Goal) -> (Int, Int)? {
  closures.filter(closed => @is_acceptable(closed)).filter_map(closed => @rank(closed, goal)).min()
}

// Both orders, and each number of valves from too few to more than it's worth closing.
pub fn Town.goals(self, closures: [List<Int>]) -> List<Goal> {
  fewest = @best_rank(closures, :fewest_valves)?.0 else 0
  most = @best_rank(closures, :least_outage)?.1 else 0
  var all: List<Goal> = [:fewest_valves, :least_outage]
  for max_valves in max(fewest - 1, 0)..=most + 1 { all.push(:within(max_valves)) }
  all
}

pub fn Town.smallest_outage(self, closures: [List<Int>]) -> Int? {
  closures.filter(closed => @is_acceptable(closed)).map(closed => @outage(closed)).min()
}

pub fn Town.every_closure(self) -> List<List<Int>> {
  var closures: List<List<Int>> = [[]]
  for valve in @working_valves() { closures += closures.map(closed => closed + [valve]) }
  closures
}

// For each way to split a tangled town's junctions between the source and the damage, the valves
// between the two sides, and the named ones. Every closure with no needless valve is among these.
pub fn Town.every_split(self) -> List<List<Int>> {
  var sides: List<List<Int>> = [[2]]
  for junction in 3..@junctions { sides += sides.map(side => side + [junction]) }
  sides.map(side => List.filled_by(@valves.size, at => at).filter(at => {
    (from, to) = @pipes[@valves[at].pipe]
    side.has(from) != side.has(to) or @named.has(at)
  }))
}

fn Town.closures_to_try(self) -> List<List<Int>> {
  if @is_tangled { @every_split() } else { @every_closure() }
}

pub fn Town.has_plan(self) -> Bool { @closures_to_try().any(closed => @is_acceptable(closed)) }

// The town with these valves working.
pub fn Town.repaired(take self, valves: [Int]) -> Town {
  for at in valves { @valves[at].is_stuck = false }
  self
}

pub fn Town.fully_repaired(self) -> Town { @repaired(List.filled_by(@valves.size, at => at)) }

// The names of the sources and protected customers that no closure leaves with gas, and closed off
// from the damage. The named valves are always closed.
pub fn Town.in_the_way(self) -> List<Text> {
  leak = Town { ..self, sources: [@junctions] }
  var can_be_served = List.filled(@place_count(), false)
  for closed in @closures_to_try() {
    (has_gas, is_exposed) = (@gas(closed + @named), leak.gas(closed + @named))
    for place in 0..@place_count() {
      if has_gas[place] and not is_exposed[place] { can_be_served[place] = true }
    }
  }

  var names = List<Text>()
  for at, place in @sources {
    if not can_be_served[place] { names.push("source s{at}") }
  }

  for at, home in @customers {
    if home.is_protected and not can_be_served[home.place] {
      names.push("protected customer c{at}")
    }
  }

  names
}
