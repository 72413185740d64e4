import ./helpers { read_damaged }

// The damage is always to bc.
const street = """
  junction a b c d apart
  pipe ab a b
  pipe bc b c
  pipe cd c d
  source gate a

  """

fn in_the_way(lines: Str) -> List<(Text, Cause)> {
  (network, damage) = read_damaged(street + lines, "bc")
  survey(network, damage, network.operable()).in_the_way
    .map(obstacle => (obstacle.name, obstacle.cause))
}

test "a source needs a working valve between it and the damage" {
  expect in_the_way("") == [("gate", :source_in_zone)]
  expect in_the_way("valve v bc b stuck") == [("gate", :source_in_zone)]
  expect in_the_way("valve v bc b stuck\nvalve w ab a").is_empty()
  expect in_the_way("valve v bc b\nsource tank bc") == [("tank", :source_in_zone)]
}

test "a protected customer needs a supply that avoids the damaged zone" {
  valves = "valve v bc b\nvalve w cd c\n"
  expect in_the_way(valves + "customer x c protected") == [("x", :customer_in_zone)]
  expect in_the_way(valves + "customer x d protected") == [("x", :fed_through_zone)]
  expect in_the_way(valves + "customer x apart protected") == [("x", :never_supplied)]
  expect in_the_way(valves + "customer x d protected\nsource tank d").is_empty()
  expect in_the_way(valves + "customer x b protected\ncustomer y c\ncustomer z apart").is_empty()
}
