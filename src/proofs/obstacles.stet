part of obstacles

// Whatever a closure that isolates the damage leaves with gas is outside the damaged zone, and has
// gas too when only the zone's border is closed.
proof fn border_spares_most(
  network: Network,
  damage: Size,
  can_close: [Bool],
  in_zone: [Bool],
  border: [Bool],
  closure: [Bool],
) {
  require damage < network.place_count, in_zone.size == network.place_count
  require can_close.size == network.links.size, border.size == network.links.size
  require every place in 0..in_zone.size {
    in_zone[place] == supply.has_path(network.links, can_close, [damage], place)
  }

  require every at, link in network.links { border[at] == (in_zone[link.from] != in_zone[link.to]) }
  require closes_only(closure, can_close), not supply.has_gas(network, closure, damage)
  claim every source in network.sources { not in_zone[source.place] }
  claim every place in 0..in_zone.size {
    if supply.has_gas(network, closure, place) {
      not in_zone[place] and supply.has_gas(network, border, place)
    }
  }

  links = network.links
  starts = network.sources.map(source => Int(source.place))
  supply.open_links_agree(links, closure, starts)
  supply.open_links_agree(links, border, starts)

  is_dry = range_list(0, in_zone.size).map(place => not supply.has_gas(network, closure, place))
  supply.paths_stay_inside(links, can_close, [damage], is_dry)

  is_spared = range_list(0, in_zone.size).map(
    place => supply.has_gas(network, closure, place) and supply.has_gas(network, border, place)
  )
  supply.paths_stay_inside(links, closure, starts, is_spared)
}
