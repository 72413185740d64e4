part of obstacles

// Whatever a closure that isolates the damage leaves with gas is outside the damaged zone, and has
// gas too when only the zone's border is closed.
proof fn border_spares_most(
  network: Network,
  damage: Size,
  can_close: [Bool],
  in_zone: [Bool],
  border: [Bool],
  closure: [Bool],
) {
  require damage < network.place_count, in_zone.size == network.place_count
  require can_close.size == network.links.size, border.size == network.links.size
  require every place in 0..in_zone.size {
    in_zone[place] == supply.has_path(network.links, can_close, [damage], place)
  }

  require every at, link in network.links { border[at] == (in_zone[link.from] != in_zone[link.to]) }
  require closes_only(closure, can_close), not supply.has_gas(network, closure, damage)
  claim every source in network.sources { not in_zone[source.place] }
  claim every place in 0..in_zone.size {
    if supply.has_gas(network, closure, place) {
      not in_zone[place] and supply.has_gas(network, border, place)
    }
  }

  links = network.links
  starts = network.sources.map(source => Int(source.place))
  supply.open_links_agree(links, closure, starts)
  supply.open_links_agree(links, border, starts)

  is_dry = range_list(0, in_zone.size).map(place => not supply.has_gas(network, closure, place))
  supply.paths_stay_inside(links, can_close, [damage], is_dry)

  is_spared = range_list(0, in_zone.size).map(
    place => supply.has_gas(network, closure, place) and supply.has_gas(network, border, place)
  )
  supply.paths_stay_inside(links, closure, starts, is_spared)
}

pub spec fn is_zone_and_border(
  network: Network,
  damage: Size,
  can_close: [Bool],
  in_zone: [Bool],
  border: [Bool],
) -> Bool {
  damage < network.place_count
    and in_zone.size == network.place_count
    and can_close.size == network.links.size
    and border.size == network.links.size
    and (every place in 0..in_zone.size {
      in_zone[place] == supply.has_path(network.links, can_close, [damage], place)
    })
    and every at, link in network.links { border[at] == (in_zone[link.from] != in_zone[link.to]) }
}

// Whatever some closure serves is outside the zone, and has gas when the zone's border is closed.
proof fn border_serves_most(
  network: Network,
  damage: Size,
  can_close: [Bool],
  in_zone: [Bool],
  border: [Bool],
  closure: [Bool],
) {
  require is_zone_and_border(network, damage, can_close, in_zone, border)
  require closes_only(closure, can_close)
  claim every place in 0..in_zone.size {
    if is_served(network, damage, closure, place) {
      not in_zone[place] and supply.has_gas(network, border, place)
    }
  }

  links = network.links
  starts = network.sources.map(source => Int(source.place))
  supply.open_links_agree(links, closure, [damage])
  supply.open_links_agree(links, border, starts)

  is_joined =
    range_list(0, in_zone.size).map(place => supply.has_path(links, closure, [damage], place))
  supply.paths_stay_inside(links, can_close, [damage], is_joined)

  is_covered = range_list(0, in_zone.size).map(
    place => supply.has_path(links, closure, [damage], place)
      or supply.has_gas(network, border, place)
  )
  supply.paths_stay_inside(links, closure, starts, is_covered)
}

// Closing the zone's border serves every place that any closure does.
proof fn border_is_best(
  network: Network,
  damage: Size,
  can_close: [Bool],
  in_zone: [Bool],
  border: List<Bool>,
) {
  require is_zone_and_border(network, damage, can_close, in_zone, border)
  claim closes_only(border, can_close)
  claim every place in 0..in_zone.size {
    is_in_the_way(network, damage, can_close, place)
      == (in_zone[place] or not supply.has_gas(network, border, place))
  }

  claim if every source in network.sources { not in_zone[source.place] } {
    not supply.has_gas(network, border, damage)
  }

  links = network.links
  supply.open_links_agree(links, can_close, [damage])
  supply.paths_stay_inside(links, border, [damage], in_zone)
  prove every place in 0..in_zone.size {
    if in_zone[place] or not supply.has_gas(network, border, place) {
      is_in_the_way(network, damage, can_close, place)
    }
  } by {
    prove every closure: List<Bool> {
      if closes_only(closure, can_close) { not is_served(network, damage, closure, place) }
    } by {
      border_serves_most(network, damage, can_close, in_zone, border, closure)
    }
  }

  if every source in network.sources { not in_zone[source.place] } {
    starts = network.sources.map(source => Int(source.place))
    supply.paths_stay_inside(links, border, starts, in_zone.map(is_inside => not is_inside))
  }
}

proof fn border_has_smallest_outage(
  network: Network,
  damage: Size,
  can_close: [Bool],
  in_zone: [Bool],
  border: List<Bool>,
) {
  require is_zone_and_border(network, damage, can_close, in_zone, border)
  claim every closure: List<Bool> {
    if closes_only(closure, can_close) and is_safe(network, damage, closure) {
      supply.outage(network, closure) >= supply.outage(network, border)
    }
  } by {
    border_spares_most(network, damage, can_close, in_zone, border, closure)
  }
}

pub proof fn more_valves_never_hurt(network: Network, damage: Int, fewer: [Bool], more: [Bool]) {
  require closes_only(fewer, more)
  claim count(network, damage, more) <= count(network, damage, fewer)
}

// Whether a source or a protected customer is at this place.
spec fn is_at_stake(network: Network, place: Int) -> Bool {
  (any source in network.sources { source.place == place })
    or any customer in network.customers { customer.is_protected and customer.place == place }
}

// Leaving a link open adds an obstacle, if it joins the damage to somebody who was served.
proof fn opening_exposes(
  network: Network,
  damage: Size,
  can_close: [Bool],
  served: [Int],
  at: Int,
) {
  require damage < network.place_count, can_close.size == network.links.size
  require 0 <= at < can_close.size
  require every place in served {
    is_at_stake(network, place) and not is_in_the_way(network, damage, can_close, place)
  }

  spec link = network.links[at]

  require (supply.has_path(network.links, can_close, [damage], link.from)
      and supply.has_path(network.links, can_close, served, link.to))
    or (supply.has_path(network.links, can_close, [damage], link.to)
      and supply.has_path(network.links, can_close, served, link.from))

  claim count(network, damage, can_close.with_item_at(at, false))
    > count(network, damage, can_close)

  links = network.links
  fewer = can_close.with_item_at(at, false)
  in_zone =
    range_list(0, network.place_count).map(place => supply.has_path(links, fewer, [damage], place))
  border = links.map(each => in_zone.get(each.from) != in_zone.get(each.to))
  border_is_best(network, damage, fewer, in_zone, border)

  // The zone now takes in both ends of the link, and so whoever is beside it.
  prove in_zone[link.from] and in_zone[link.to]
  if every place in served { not in_zone[place] } {
    supply.paths_stay_inside(links, can_close, served, in_zone.map(is_inside => not is_inside))
  }

  prove any place in served { in_zone[place] }
  prove every place in 0..network.place_count {
    if is_in_the_way(network, damage, can_close, place) {
      is_in_the_way(network, damage, fewer, place)
    }
  }
}

// Only the valves on the zone's border make a difference to who is in the way.
pub proof fn border_is_enough(
  network: Network,
  damage: Size,
  can_close: [Bool],
  in_zone: [Bool],
  border: List<Bool>,
  fewer: [Bool],
) {
  require is_zone_and_border(network, damage, can_close, in_zone, border)
  require fewer.size == border.size
  require every at in 0..fewer.size {
    if border[at] { fewer[at] }
  }

  require every at in 0..fewer.size {
    if fewer[at] { border[at] or can_close[at] }
  }

  claim closes_only(fewer, can_close)
  claim count(network, damage, fewer) == count(network, damage, can_close)

  border_is_best(network, damage, can_close, in_zone, border)
  supply.paths_stay_inside(network.links, border, [damage], in_zone)
  prove every place in 0..network.place_count {
    is_in_the_way(network, damage, can_close, place) == is_in_the_way(network, damage, fewer, place)
  }
}

// There's a safe shutoff just when nobody is in the way.
pub proof fn nobody_in_the_way(network: Network, damage: Size, can_close: [Bool]) {
  require damage < network.place_count, can_close.size == network.links.size
  claim (count(network, damage, can_close) == 0) == can_shut_off(network, damage, can_close)

  in_zone = range_list(0, network.place_count)
    .map(place => supply.has_path(network.links, can_close, [damage], place))
  border = network.links.map(link => in_zone.get(link.from) != in_zone.get(link.to))
  border_is_best(network, damage, can_close, in_zone, border)
  supply.starts_have_paths(network.links, border, network.sources.map(each => Int(each.place)))
  prove every closure: List<Bool> {
    if closes_only(closure, can_close) and is_safe(network, damage, closure) {
      count(network, damage, can_close) == 0
    }
  } by {
    border_spares_most(network, damage, can_close, in_zone, border, closure)
  }
}

pub proof fn all_are_counted(
  network: Network,
  damage: Int,
  can_close: [Bool],
  obstacles: [Obstacle],
) {
  require names_all(network, damage, can_close, obstacles)
  claim obstacles.size == count(network, damage, can_close)
}
