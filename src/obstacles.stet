// Finds what makes a shutoff impossible, and the outage that no shutoff can avoid.
//
// The damaged zone is all that stays joined to the damage when every working valve is closed. Any
// shutoff has to cut that zone off, and closing just the valves around it takes away the least
// supply. So if that doesn't do, nothing does.
import ./network { Network }
import ./supply

part proofs/obstacles

pub type Cause =
  | source_in_zone
  | customer_in_zone
  | fed_through_zone
  | never_supplied
  | cut_off_by_named   // Closing the named valves is enough to take the customer's gas.
  | rerouted_by_named  // Closing them leaves the customer fed only through the zone.

// A source or a protected customer that's in the way.
pub data Obstacle { name: Text, place: Size, cause: Cause }

pub spec fn closes_only(closure: [Bool], can_close: [Bool]) -> Bool {
  closure.size == can_close.size
    and every at in 0..closure.size { can_close[at] or not closure[at] }
}

// Whether the damage has no gas, and every protected customer has.
pub spec fn is_safe(network: Network, damage: Int, closure: [Bool]) -> Bool {
  not supply.has_gas(network, closure, damage) and every customer in network.customers {
    if customer.is_protected { supply.has_gas(network, closure, customer.place) }
  }
}

// Whether a place has gas, and no open path to the damage.
pub spec fn is_served(network: Network, damage: Int, closure: [Bool], place: Int) -> Bool {
  supply.has_gas(network, closure, place)
    and not supply.has_path(network.links, closure, [damage], place)
}

// Whether a place is without gas or open to the damage, whichever of these links are closed. A
// source always has gas, so it's in the way just if it can't be closed off from the damage.
pub spec fn is_in_the_way(network: Network, damage: Int, can_close: [Bool], place: Int) -> Bool {
  every closure: List<Bool> {
    if closes_only(closure, can_close) { not is_served(network, damage, closure, place) }
  }
}

// How many sources and protected customers are in the way.
pub spec fn count(network: Network, damage: Int, can_close: [Bool]) -> Int {
  network.sources.count(source => is_in_the_way(network, damage, can_close, source.place))
    + network.customers.count(
      customer => customer.is_protected
        and is_in_the_way(network, damage, can_close, customer.place)
    )
}

// Whether `obstacles` has just the sources and protected customers that are in the way, in order,
// each with its true cause.
pub spec fn names_all(
  network: Network,
  damage: Int,
  can_close: [Bool],
  obstacles: [Obstacle],
) -> Bool {
  sources =
    network.sources.filter(source => is_in_the_way(network, damage, can_close, source.place))
  customers = network.customers.filter(
    customer => customer.is_protected and is_in_the_way(network, damage, can_close, customer.place)
  )

  obstacles.size == sources.size + customers.size
    and (every at, source in sources {
      obstacles[at] == Obstacle { name: source.name, place: source.place, cause: :source_in_zone }
    })
    and every at, customer in customers {
      obstacle = obstacles[sources.size + at]
      obstacle.name == customer.name
        and obstacle.place == customer.place
        and is_true_of_customer(network, damage, can_close, obstacle)
    }
}

spec fn is_true_of_customer(
  network: Network,
  damage: Int,
  can_close: [Bool],
  obstacle: Obstacle,
) -> Bool {
  had_gas = supply.has_gas(network, network.all_open(), obstacle.place)
  is_in_zone = supply.has_path(network.links, can_close, [damage], obstacle.place)
  match obstacle.cause {
    :source_in_zone | :cut_off_by_named | :rerouted_by_named => false
    :customer_in_zone => had_gas and is_in_zone
    :fed_through_zone => had_gas and not is_in_zone
    :never_supplied => not had_gas
  }
}

// Whether there's a safe way to close some of these links.
pub spec fn can_shut_off(network: Network, damage: Int, can_close: [Bool]) -> Bool {
  any closure: List<Bool> {
    closes_only(closure, can_close) and is_safe(network, damage, closure)
  }
}

// Whether some safe way to close these links has this outage, and none has a smaller one.
pub spec fn is_smallest_outage(
  network: Network,
  damage: Int,
  can_close: [Bool],
  meters: Int,
) -> Bool {
  (any closure: List<Bool> {
    closes_only(closure, can_close)
      and is_safe(network, damage, closure)
      and supply.outage(network, closure) == meters
  })
    and every closure: List<Bool> {
      if closes_only(closure, can_close) and is_safe(network, damage, closure) {
        supply.outage(network, closure) >= meters
      }
    }
}

// The outage only means something if nobody is in the way.
pub data Survey { in_the_way: List<Obstacle>, smallest_outage: Int }

// Works out what's possible if only the links that are flagged in `can_close` can be closed.
pub fn survey(network: Network, damage: Size, can_close: [Bool]) -> Survey {
  require damage < network.place_count, can_close.size == network.links.size
  claim result.in_the_way.is_empty() == can_shut_off(network, damage, can_close)
  claim names_all(network, damage, can_close, result.in_the_way)
  claim result.in_the_way.size == count(network, damage, can_close)
  claim if result.in_the_way.is_empty() {
    is_smallest_outage(network, damage, can_close, result.smallest_outage)
  }

  in_zone = supply.reached(network, can_close, [damage])
  border = border_of(network, in_zone)
  has_gas = supply.supplied(network, border)
  had_gas = supply.supplied(network, network.all_open())

  sources = network.sources.filter(source => in_zone[source.place])
  customers = network.customers.filter(
    customer => customer.is_protected and (in_zone[customer.place] or not has_gas[customer.place])
  )

  proof border_is_best(network, damage, can_close, in_zone, border)
  prove every source in network.sources { has_gas[source.place] }

  prove identical(
    sources,
    network.sources.filter(source => is_in_the_way(network, damage, can_close, source.place)),
  )
  prove identical(
    customers,
    network.customers.filter(
      customer => customer.is_protected
        and is_in_the_way(network, damage, can_close, customer.place)
    ),
  )
  proof nobody_in_the_way(network, damage, can_close)

  obstacles = sources.map(source => Obstacle {
    name: source.name,
    place: source.place,
    cause: :source_in_zone,
  })
    + customers.map(customer => Obstacle {
      name: customer.name,
      place: customer.place,
      cause: customer_cause(had_gas[customer.place], in_zone[customer.place]),
    })

  proof all_are_counted(network, damage, can_close, obstacles)

  smallest_outage = supply.meters_cut_off(network, had_gas, has_gas)
  prove smallest_outage == supply.outage(network, border)
  proof border_has_smallest_outage(network, damage, can_close, in_zone, border)
  Survey { in_the_way: obstacles, smallest_outage }
}

table customer_cause(had_gas: Bool, is_in_zone: Bool) -> Cause {
  false | _     => :never_supplied
  true  | true  => :customer_in_zone
  true  | false => :fed_through_zone
}

// A flag for each link, which is set if it alone keeps the damage from a source or a protected
// customer that isn't in the way. A link that only guards the route to a customer isn't flagged.
pub fn sole_guards(network: Network, damage: Size, can_close: [Bool]) -> List<Bool> {
  require damage < network.place_count, can_close.size == network.links.size
  claim result.size == can_close.size
  claim every at in 0..result.size {
    if result[at] {
      count(network, damage, can_close.with_item_at(at, false)) > count(network, damage, can_close)
    }
  }

  in_zone = supply.reached(network, can_close, [damage])
  border = border_of(network, in_zone)
  has_gas = supply.supplied(network, border)
  at_stake = network.sources.map(source => Int(source.place))
    + network.customers.filter(customer => customer.is_protected).map(each => Int(each.place))
  served = at_stake.filter(place => has_gas[place] and not in_zone[place])
  is_beside = supply.reached(network, can_close, served)
  is_guard = network.links.map(
    link => (in_zone[link.from] and is_beside[link.to])
      or (in_zone[link.to] and is_beside[link.from])
  )

  proof border_is_best(network, damage, can_close, in_zone, border)
  prove every at in 0..is_guard.size {
    if is_guard[at] {
      count(network, damage, can_close.with_item_at(at, false)) > count(network, damage, can_close)
    }
  } by {
    opening_exposes(network, damage, can_close, served, at)
  }

  is_guard
}

// A flag for each link, which is set if just one of its ends is inside.
pub fn border_of(network: Network, is_inside: [Bool]) -> List<Bool> {
  require is_inside.size == network.place_count

  network.links.map(link => is_inside[link.from] != is_inside[link.to])
}
