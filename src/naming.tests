import ./helpers { read_damaged, read_network }
import ./model
import ./supply

const ring = """
  junction a b c
  pipe ab a b
  pipe bc b c
  pipe ca c a
  valve left ab a
  valve seized bc b stuck
  valve right ca a
  source gate a
  """

fn found(names: [Text]) -> List<Text> {
  network = read_network(ring)
  network.valves_in(look_up(network, names)).map(valve => valve.name)
}

test "each named valve is found once, in the order of the description" {
  expect found([]).is_empty()
  expect found(["right", "seized", "right"]) == ["seized", "right"]
}

test "the first name that isn't a valve's is refused" {
  name = each("ab", "gate", "Left", "")
  expect found(["left", name, "other"]) fails UnknownValve { name: name }
}

test "gas goes in the severed network just where it would with the named valves closed" {
  network = read_network(ring)
  named = look_up(network, [each("left", "seized"), each("left", "seized", "right")])
  expect supply.supplied(sever(network, named), network.all_open())
    == supply.supplied(network, named)
}

fn numbers_of(valves: [Valve]) -> List<Int> { valves.map(valve => model.number_in(valve.name)) }

fn names_of(customers: [Obstacle]) -> List<Text> {
  customers.map(customer => "protected customer {customer.name}")
}

test "a conflict is found just when there is one, with who is in the way and the repairs" {
  for seed in 0..3000 {
    plain = model.untidy_town(u64(seed))
    if not plain.has_plan() { continue }

    town = plain.with_named_valves(u64(seed))
    (network, damage) = read_damaged(town.description())
    named = look_up(network, town.valve_names())
    prospect = assess(network, sever(network, named), damage, named)
    expect (prospect is :possible(_)) == town.has_plan()
    :conflict(conflict) = prospect else continue

    expect numbers_of(conflict.stuck) == town.named_and_stuck()
    expect names_of(conflict.in_the_way) == town.in_the_way()
    mended = town.repaired(numbers_of(conflict.repairs.valves))
    expect names_of(conflict.repairs.still_in_the_way) == mended.in_the_way()
    expect conflict.repairs.still_in_the_way.is_empty() == mended.has_plan()
  }
}
