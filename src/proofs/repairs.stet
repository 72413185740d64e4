part of repairs

spec fn is_increasing(links: [Int]) -> Bool {
  every later in 0..links.size {
    every earlier in 0..later { links[earlier] < links[later] }
  }
}

proof fn sound_advice_is_true(network: Network, damage: Size, repairs: Repairs) {
  require damage < network.place_count, is_sound(network, damage, repairs)
  claim raises_no_false_hope(network, damage, repairs)

  working = working_after(network, repairs.is_repaired)
  obstacles.nobody_in_the_way(network, damage, working)
  if repairs.valves.is_empty() {
    obstacles.all_are_counted(network, damage, all_valves(network), repairs.still_in_the_way)
    prove working == network.operable()
    prove every is_repaired: List<Bool> {
      obstacles.count(network, damage, working_after(network, is_repaired))
        == obstacles.count(network, damage, working)
    } by {
      obstacles.more_valves_never_hurt(
        network,
        damage,
        working,
        working_after(network, is_repaired),
      )
      obstacles.more_valves_never_hurt(
        network,
        damage,
        working_after(network, is_repaired),
        all_valves(network),
      )
    }
  } else {
    at = range_list(0, repairs.is_repaired.size)
      .filter(each => repairs.is_repaired.get(each) == true)[0]
    obstacles.more_valves_never_hurt(
      network,
      damage,
      network.operable(),
      working.with_item_at(at, false),
    )
  }
}
