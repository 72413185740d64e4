import ./helpers { read_network }

// Places 0 to 3 are the junctions, and 4 to 6 are the pipes.
const ring = """
  junction a b c apart
  pipe ab a b
  pipe cb c b
  pipe ac a c
  valve v0 ab a
  valve v1 ac c
  source gate a
  """

fn places_with_gas(closed: [Int]) -> List<Bool> {
  network = read_network(ring)
  copy supplied(network, List.filled_by(network.links.size, at => closed.has(at)))[..7]
}

test "gas goes either way round a ring" {
  expect places_with_gas([]) == [true, true, true, false, true, true, true]
  expect places_with_gas([0]) == places_with_gas([]) and places_with_gas([1]) == places_with_gas([])
}

test "gas stops at closed valves" {
  expect places_with_gas([0, 1]) == [true, false, false, false, false, false, true]
}
