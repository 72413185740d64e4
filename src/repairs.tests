import random
import ./helpers { read_damaged }
import ./model { Town }

// The valves to repair, and who would still be in the way, if p0 is damaged.
fn advice(description: Str) -> (List<Text>, List<Text>) {
  (network, damage) = read_damaged(description)
  found = find(network, damage)
  (found.valves.map(valve => valve.name), found.still_in_the_way.map(obstacle => obstacle.name))
}

const street = """
  junction a b
  pipe p0 a b
  valve west p0 a stuck
  valve east p0 b stuck
  source gate a

  """

test "only the stuck valves that matter are named" {
  expect advice(street + "customer home b") == (["west"], [])
  expect advice(street + "source tank b") == (["west", "east"], [])
  expect advice(street + "valve spare p0 a") == ([], [])
}

test "a customer on the damaged pipe is in the way whatever is repaired" {
  expect advice(street + "customer clinic p0 protected") == (["west"], ["clinic"])
}

test "the repairs are enough if any are, and each one is needed" {
  for seed in 0..1000 {
    town = model.untidy_town(u64(seed))
    (valves, still_in_the_way) = advice(town.description())
    expect still_in_the_way.is_empty() == town.fully_repaired().has_plan()
    if not still_in_the_way.is_empty() { continue }

    repaired = valves.map(name => model.number_in(name))
    expect town.repaired(repaired).has_plan()
    for valve in repaired {
      expect not town.repaired(repaired.filter(other => other != valve)).has_plan()
    }
  }
}

// A pass over the network for each of these repairs would exceed a test's time limit.
test "thousands of stuck valves between the damage and the supply are named promptly" {
  var town = Town { junctions: 10_003, pipes: [(0, 1)], sources: [2] }
  for junction in 3..town.junctions { town.pipes.extend([(1, junction), (junction, 2)]) }
  for pipe in 1..town.pipes.size by 2 {
    town.valves.push(model.Tap { pipe, junction: 1, is_stuck: true })
  }

  (valves, still_in_the_way) = advice(town.description())
  expect valves.size == 10_000 and still_in_the_way.is_empty()
}

// What a street beyond a stuck valve has, and whether that valve has to be repaired.
table Street    | needs_repair: Bool {
  empty         | false
  home          | false
  valved_feed   | false
  valved_clinic | false
  source        | true
  open_feed     | true
  clinic        | true
}

// Lays a pipe with a valve at `from`, and returns the valve's name.
fn lay(edit town: Town, from: Int, to: Int, is_stuck: Bool) -> Text {
  town.valves.push(model.Tap { pipe: town.pipes.size, junction: from, is_stuck })
  town.pipes.push((from, to))
  "v{town.valves.size - 1}"
}

test "the advice is prompt and exact, whatever lies beyond thousands of stuck valves" {
  var rng = random.new(each(1, 2, 3))
  var town = Town { junctions: 3, pipes: [(0, 1)], sources: [2] }, needed = List<Text>()
  for _ in 0..10_000 {
    (near, far) = (town.junctions, town.junctions + 1)
    town.junctions += 2
    kind = Street.all[rng.below(Street.all.size)]
    valve = lay(edit town, 1, near, true)
    if kind.needs_repair { needed.push(valve) }

    // Only a working valve keeps the far end of the street apart from the near one.
    if kind is :valved_feed | :valved_clinic {
      _ = lay(edit town, near, far, false)
    } else if rng.chance(0.5) {
      _ = lay(edit town, near, far, true)
    } else {
      town.pipes.push((near, far))
    }

    match kind {
      :empty => {}
      :home => town.customers.push(model.Home { place: far, is_protected: false })
      :source => town.sources.push(far)
      :open_feed | :valved_feed => town.pipes.push((far, 2))
      :clinic | :valved_clinic => {
        town.customers.push(model.Home { place: far, is_protected: true })
        _ = lay(edit town, far, 2, false)
      }
    }
  }

  expect advice(town.description()) == (needed, [])
}
