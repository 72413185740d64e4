part of zones

spec fn needs_only_protected(zones: [Zone], network: Network) -> Bool {
  every at, zone in zones {
    not zone.is_given_up
      and if zone.needs_gas {
        at == supply_zone or any customer in network.customers {
          customer.is_protected and first_place + customer.place == at
        }
      }
  }
}

// Whether any choice of places has the meters of the customers who are there.
spec fn has_customers(zones: [Zone], customers: [Customer]) -> Bool {
  every side: List<Bool> {
    meters_outside(zones, side)
      == customers.sum(customer => if is_in(side, first_place + customer.place) {
        0
      } else {
        Int(customer.meters)
      })
  }
}

// Whether these links' working valves all have crossings, and no other link has.
spec fn has_crossings_of(crossings: [Crossing], links: [Link]) -> Bool {
  (every link in links {
    if link.is_operable() {
      any each in crossings {
        each.from == first_place + link.from and each.to == first_place + link.to
      }
    }
  })
    and every side: List<Bool> {
      crossings.count(each => is_cut(side, each)) <= links.count(link => separates(side, link))
    }
}

spec fn separates(side: [Bool], link: Link) -> Bool {
  is_in(side, first_place + link.from) != is_in(side, first_place + link.to)
}

spec fn is_map_of_places(map: ZoneMap, network: Network) -> Bool {
  map.zones.size == first_place + network.place_count
    and needs_only_protected(map.zones, network)
    and has_customers(map.zones, network.customers)
    and has_crossings_of(map.crossings, network.links)
}

spec fn joins_places(sets: UnionFind, sources: [Source], links: [Link]) -> Bool {
  (every source in sources {
    sets.smallest_in_set(first_place + source.place) == sets.smallest_in_set(supply_zone)
  })
    and every link in links {
      link.is_operable()
        or sets.smallest_in_set(first_place + link.from)
          == sets.smallest_in_set(first_place + link.to)
    }
}

// Whether a side of the map of places keeps together all that can't be separated.
spec fn fits_network(side: [Bool], network: Network, damage: Int) -> Bool {
  side.size == first_place + network.place_count
    and is_in(side, damaged_zone) == is_in(side, first_place + damage)
    and (every source in network.sources {
      is_in(side, supply_zone) == is_in(side, first_place + source.place)
    })
    and every link in network.links { link.is_operable() or not separates(side, link) }
}

spec fn with_gas(network: Network, closure: [Bool]) -> List<Bool> {
  range_list(0, first_place + network.place_count).map(
    zone => zone == supply_zone
      or (zone >= first_place and supply.has_gas(network, closure, zone - first_place))
  )
}

proof fn closure_covers_cut(links: [Link], closure: [Bool], side: [Bool]) {
  require closure.size == links.size,
    every at, link in links {
      if separates(side, link) { closure[at] }
    }

  claim links.count(link => separates(side, link)) <= closure.count(is_closed => is_closed)
  decreases links.size

  if links.size > 0 {
    closure_covers_cut(links[..links.size - 1], closure[..links.size - 1], side)
  }
}

proof fn gas_is_connected(
  merged: ZoneMap,
  map: ZoneMap,
  sets: UnionFind,
  labels: [Size],
  network: Network,
  closure: [Bool],
) {
  require are_labels_of(labels, sets), is_relabeling(merged, map, labels)
  require is_map_of_places(map, network), joins_places(sets, network.sources, network.links)
  claim is_connected(merged, groups_of(with_gas(network, closure), labels, merged.zones.size))

  side = with_gas(network, closure)
  groups = groups_of(side, labels, merged.zones.size)
  starts = network.sources.map(source => Int(source.place))
  supply.open_links_agree(network.links, closure, starts)
  relabeling_keeps_crossings(map.crossings, labels)
  prove every at in 0..side.size {
    if side[at] { groups[labels[at]] }
  }

  prove every piece: List<Bool> {
    if piece.size == groups.size
        and is_in(piece, supply_zone)
        and is_sealed_in(merged, piece, groups) {
      is_inside(groups, piece)
    }
  } by {
    prove is_sealed_in(map, members_of(piece, labels), side)
    prove every link in network.links {
      if side[first_place + link.from] and side[first_place + link.to] {
        not separates(members_of(piece, labels), link)
      }
    }

    is_covered = range_list(0, network.place_count).map(
      place => not is_in(side, first_place + place)
        or is_in(members_of(piece, labels), first_place + place)
    )
    supply.paths_stay_inside(network.links, closure, starts, is_covered)
    prove every at in 0..side.size {
      if side[at] { piece[labels[at]] }
    } by {
      if at >= first_place { prove is_covered[at - first_place] }
    }
  }
}

proof fn bound_holds_for_closure(
  merged: ZoneMap,
  map: ZoneMap,
  sets: UnionFind,
  labels: [Size],
  network: Network,
  damage: Size,
  closure: [Bool],
  bound: Bound,
) {
  require damage < network.place_count,
    are_labels_of(labels, sets),
    is_relabeling(merged, map, labels)
  require is_map_of_places(map, network), joins_places(sets, network.sources, network.links)
  require every side: List<Bool> {
    if fits_network(side, network, damage) { respects(side, sets) }
  }

  require obstacles.closes_only(closure, network.operable()),
    obstacles.is_safe(network, damage, closure)
  require takes_at_least(merged, bound)
  claim not closure_beats(network, closure, bound)

  side = with_gas(network, closure)
  groups = groups_of(side, labels, merged.zones.size)
  starts = network.sources.map(source => Int(source.place))
  supply.open_links_agree(network.links, closure, starts)
  supply.starts_have_paths(network.links, closure, starts)

  prove fits_network(side, network, damage)
  prove members_of(groups, labels) == side
  gas_is_connected(merged, map, sets, labels, network, closure)
  sides.bound_applies_if_connected(merged, groups, bound)
  relabeling_keeps_cuts(map.crossings, labels, groups)
  closure_covers_cut(network.links, closure, side)
  prove meters_outside(merged.zones, groups) == meters_outside(map.zones, side)
  prove meters_outside(map.zones, side) == supply.meters_without_gas(network, closure)
}

proof fn bounds_hold_for_network(
  merged: ZoneMap,
  map: ZoneMap,
  sets: UnionFind,
  network: Network,
  damage: Size,
) {
  require damage < network.place_count, is_merger(merged, map, sets)
  require is_map_of_places(map, network), joins_places(sets, network.sources, network.links)
  require every side: List<Bool> {
    if fits_network(side, network, damage) { respects(side, sets) }
  }

  claim every bound: Bound {
    if takes_at_least(merged, bound) { no_closure_beats(network, damage, bound) }
  }

  prove every bound: Bound {
    if takes_at_least(merged, bound) { no_closure_beats(network, damage, bound) }
  } by {
    prove every labels: List<Size> {
      if are_labels_of(labels, sets) and is_relabeling(merged, map, labels) {
        no_closure_beats(network, damage, bound)
      }
    } by {
      prove every closure: List<Bool> {
        if obstacles.closes_only(closure, network.operable())
            and obstacles.is_safe(network, damage, closure) {
          not closure_beats(network, closure, bound)
        }
      } by {
        bound_holds_for_closure(merged, map, sets, labels, network, damage, closure, bound)
      }
    }
  }
}
