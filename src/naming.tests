import ./layout
import ./supply

const ring = """
  junction a b c
  pipe ab a b
  pipe bc b c
  pipe ca c a
  valve left ab a
  valve seized bc b stuck
  valve right ca a
  source gate a
  """

fn found(names: [Text]) -> List<Text> {
  network = layout.parse(ring)
  network.valves_in(look_up(network, names)).map(valve => valve.name)
}

test "each named valve is found once, in the order of the description" {
  expect found([]).is_empty()
  expect found(["right", "seized", "right"]) == ["seized", "right"]
}

test "the first name that isn't a valve's is refused" {
  name = each("ab", "gate", "Left", "")
  expect found(["left", name, "other"]) fails UnknownValve { name: name }
}

test "gas goes in the severed network just where it would with the named valves closed" {
  network = layout.parse(ring)
  named = look_up(network, [each("left", "seized"), each("left", "seized", "right")])
  expect supply.supplied(severed(network, named), network.all_open())
    == supply.supplied(network, named)
}
