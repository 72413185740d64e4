import ./helpers { read_damaged }
import ./model { Town, number_in }
import ./timing

// The valves to close and the customers who lose service, if p0 is damaged.
fn plan_for(description: Str, goal: Goal = :fewest_valves) -> (List<Text>, List<Text>)? {
  (network, damage) = read_damaged(description)
  :plan(plan, _, ending) =
    decide(network, damage, network.all_open(), goal, () => :plenty) else return none
  expect ending == :complete
  (plan.valves.map(valve => valve.name), plan.cut_off.map(each => each.name))
}

// One valve at the source would do, and it takes two at the damage.
const ring = """
  junction a b c d
  pipe feed a b
  pipe bc b c
  pipe bd b d
  pipe p0 c d
  valve inlet feed a
  valve left p0 c
  valve right p0 d
  source gate a
  customer home bd

  """

expect plan_for(ring) == (["inlet"], ["home"])

test "a protected customer can cost more valves than the plain minimum cut" {
  expect plan_for(ring + "customer clinic bc protected") == (["left", "right"], [])
}

test "any source will do for a protected customer" {
  street = "junction a b\npipe p0 a b\nvalve west p0 a\nvalve east p0 b\nsource gate a\n"
  expect plan_for(street + "customer clinic b protected") is none
  expect plan_for(street + "customer clinic b protected\nsource tank b") == (["west", "east"], [])
}

test "of two equally small sets, the one that cuts off fewer customers wins" {
  expect plan_for(ring + "valve up bc b\nvalve down bd b\ncustomer clinic b protected")
    == (["left", "right"], [])
}

test "a tie goes to the smaller outage, even if that cuts off more customers" {
  // The clinic at junction 3 needs street 4 or street 5, and each has three valves to the damage.
  (flats, houses) = each((4, 5), (5, 4))
  var town = Town { junctions: 6, pipes: [(0, 1)], sources: [2] }
  for street in [4, 5] { town.pipes.extend([2, 3, 1, 1, 1].map(to => (street, to))) }
  town.customers = [
    model.Home { place: 3, is_protected: true },
    model.Home { place: flats, is_protected: false, meters: 3 },
    model.Home { place: houses, is_protected: false },
    model.Home { place: houses, is_protected: false },
  ]

  town.fit_valves()
  (valves, cut_off) = plan_for(town.description()) else panic("the damage can be closed off")
  expect valves.size == 5 and cut_off == ["c2", "c3"]
}

const some_goals: List<Goal> = [:fewest_valves, :least_outage, :within(1), :within(4), :within(6)]

fn expect_best(town: Town, closures: [List<Int>], goal: Goal) {
  (valves, cut_off) = plan_for(town.description(), goal) else {
    expect town.best_rank(closures, goal) is none
    return
  }

  closed = valves.map(name => number_in(name))
  expect town.is_acceptable(closed) and cut_off == town.cut_off(closed)
  expect town.best_rank(closures, goal) == town.rank(closed, goal)
}

test "agrees with trying every set of valves" {
  goal = each(some_goals)
  for seed in 0..2000 {
    town = model.untidy_town(u64(seed))
    expect_best(town, town.every_closure(), goal)
  }
}

test "agrees with trying every split of a town that has many valves" {
  goal = each(some_goals)
  for seed in 0..500 {
    town = model.tangled_town(u64(seed))
    expect_best(town, town.every_split(), goal)
  }
}

test "the check refuses a closure that breaks any one rule" {
  description = """
    junction a b c
    pipe ab a b
    pipe bc b c
    valve upstream ab a
    valve seized ab b stuck
    valve beside bc b
    valve beyond bc c
    source gate a
    customer clinic ab protected
    """
  (network, damage) = read_damaged(description, "bc")
  for name in ["upstream", "seized", "beside", "beyond"] {
    closure = network.links.map(link => link.valve is some(valve) and valve.name == name)
    expect (checked_plan(network, damage, network.all_open(), closure) is not none)
      == (name == "beside")
    expect checked_plan(network, damage, naming.look_up(network, ["beyond"]), closure) is none
  }
}

test "a search that's stopped at any point gives an acceptable plan, and says that it stopped" {
  goal = each(some_goals)
  names_valves = each(false, true)
  for seed in 0..500 {
    var town = model.tangled_town(u64(seed))
    if names_valves { town = town.with_named_valves(u64(seed)) }
    (network, damage) = read_damaged(town.description())
    named = naming.look_up(network, town.valve_names())
    for allowed in 0..100 {
      var asked = 0
      outcome = decide(network, damage, named, goal, () => {
        asked += 1
        timing.time_left(1s * asked, 1s * (allowed + 1))
      })

      if outcome is :too_few_valves(_, _) {
        expect asked <= allowed
        break
      }

      if outcome is :conflict(_) {
        expect names_valves and not town.has_plan()
        break
      }

      :plan(plan, _, ending) = outcome else panic("the damage can be closed off")
      expect town.is_acceptable(plan.valves.map(valve => number_in(valve.name)))
      expect (ending == :complete) == (asked <= allowed)
      expect (ending == :stopped_over_limit) == (goal is :within(most) and plan.valves.size > most)
      if ending == :complete { break }
    }
  }
}

test "many separate choices don't multiply" {
  // Each clinic can be fed by either of two streets, and each street has four valves to the damage.
  var town = Town { junctions: 3, pipes: [(0, 1)], sources: [2] }
  for _ in 0..100 {
    clinic = town.junctions
    town.junctions += 3
    town.customers.push(model.Home { place: clinic, is_protected: true })
    for street in [clinic + 1, clinic + 2] {
      town.pipes.extend([2, clinic, 1, 1, 1, 1].map(to => (street, to)))
    }
  }

  town.fit_valves()
  (valves, _) = plan_for(town.description()) else panic("the damage can be closed off")
  expect valves.size == 600
}

test "a long spur to a protected customer is kept in one step" {
  // Each junction of the spur has a valve to the damage.
  var town = Town { junctions: 20_003, pipes: [(0, 1)], sources: [2] }
  for junction in 3..town.junctions { town.pipes.extend([(junction, junction - 1), (junction, 1)]) }
  town.customers.push(model.Home { place: town.junctions - 1, is_protected: true })

  town.fit_valves()
  (valves, _) = plan_for(town.description()) else panic("the damage can be closed off")
  expect valves.size == 20_000
}

// The search's checks would panic if the library's answers didn't pass them.
test "finds the best plan for new towns in each long run" (seed: u64, goal: Goal) {
  town = model.tangled_town(seed)
  expect_best(town, town.every_split(), goal)
}
