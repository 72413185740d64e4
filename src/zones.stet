// The network as the search sees it. A zone is a group of places that have gas or lose it together,
// and only working valves lie between zones.
import graph { UnionFind }
import ./goals { Bound, valves_first }
import ./network { Customer, Link, Network, Source }
import ./obstacles
import ./sides {
  is_connected, is_contender, is_cut, is_in, is_inside, has_island, is_split_into,
  is_nearest_minimum, is_settled, needs, is_sealed_in, is_side, is_snug, is_well_formed, reopens,
  stands_for, takes_at_least, valves_around, beats, meters_lost, meters_outside,
}
import ./supply

part proofs/places, proofs/merging, proofs/districts

// Every map begins with these two. All the sources count as one, since any of them can feed a
// customer, and any of them is a danger.
pub const supply_zone: Size = 0
pub const damaged_zone: Size = 1

// Until places are merged into zones, they're numbered from here.
const first_place: Size = 2

pub data Zone {
  meters: Size = 0,
  needs_gas: Bool = false,
  is_given_up: Bool = false,  // The search has finished with the closures that leave it with gas.
}

// A working valve between two zones. `link` is its position in the network's links.
pub data Crossing { from: Size, to: Size, link: Size }

pub data ZoneMap {
  zones: List<Zone>,
  crossings: List<Crossing>,
  lead: Size? = none,  // The zone that the search is growing. It affects only how long that takes.
}

// Whether no safe closure of working valves beats the bound.
pub spec fn no_closure_beats(network: Network, damage: Int, bound: Bound) -> Bool {
  every closure: List<Bool> {
    if obstacles.closes_only(closure, network.operable())
        and obstacles.is_safe(network, damage, closure) {
      not closure_beats(network, closure, bound)
    }
  }
}

pub spec fn closure_beats(network: Network, closure: [Bool], bound: Bound) -> Bool {
  bound.is_beaten_by(
    closure.count(is_closed => is_closed),
    supply.meters_without_gas(network, closure),
  )
}

// The damage mustn't have a path to a source with no working valve on it.
pub fn ZoneMap.of(network: Network, damage: Size) -> ZoneMap {
  require damage < network.place_count
  claim is_well_formed(result)
  claim every bound: Bound {
    if takes_at_least(result, bound) { no_closure_beats(network, damage, bound) }
  }

  map = ZoneMap.of_places(network)
  sets = inseparable_places(network, damage)
  merged = map.merged(sets)
  proof bounds_hold_for_network(merged, map, sets, network, damage)
  merged
}

// The map in which each place is a zone of its own.
fn ZoneMap.of_places(network: Network) -> ZoneMap {
  claim is_well_formed(result) and is_map_of_places(result, network)

  var map = ZoneMap.empty()
  map.zones.grow_by(network.place_count, Zone {})
  for at, customer in network.customers {
    invariant needs_only_protected(map.zones, network)
    invariant has_customers(map.zones, network.customers[..at])

    spec before = map.zones
    map.zones[first_place + customer.place].absorb(Zone {
      meters: customer.meters,
      needs_gas: customer.is_protected,
    })

    proof sides.added_meters_count(before, map.zones, first_place + customer.place, customer.meters)
  }

  for at, link in network.links {
    // There's a crossing for each working valve so far.
    invariant has_crossings_of(map.crossings, network.links[..at])

    if link.is_operable() {
      map.crossings.push(Crossing {
        from: first_place + link.from,
        to: first_place + link.to,
        link: at,
      })
    }
  }

  map
}

// Joins the places that no working valve separates, and joins the sources and the damage to their
// zones.
fn inseparable_places(network: Network, damage: Size) -> UnionFind {
  require damage < network.place_count
  claim joins_places(result, network.sources, network.links)
  claim every side: List<Bool> {
    if fits_network(side, network, damage) { respects(side, result) }
  }

  var sets = UnionFind.new()
  join(edit sets, damaged_zone, first_place + damage)
  for at, source in network.sources {
    invariant joins_places(sets, network.sources[..at], [])

    join(edit sets, supply_zone, first_place + source.place)
  }

  for at, link in network.links {
    invariant joins_places(sets, network.sources, network.links[..at])

    // No closure could separate the places that have been joined.
    invariant every side: List<Bool> {
      if fits_network(side, network, damage) { respects(side, sets) }
    }

    if not link.is_operable() {
      join(edit sets, first_place + link.from, first_place + link.to)
    }
  }

  sets
}

fn join(edit sets: UnionFind, a: Size, b: Size) {
  claim every side: List<Bool> {
    if max(a, b) < side.size and side[a] == side[b] and respects(side, old sets) {
      respects(side, sets)
    }
  }

  _ = sets.union(a, b)
}

fn ZoneMap.empty() -> ZoneMap {
  ZoneMap { zones: [Zone { needs_gas: true }, Zone {}], crossings: [] }
}

// The map in which each of the sets is one zone. Valves inside a zone are left out.
pub fn ZoneMap.merged(self, sets: UnionFind) -> ZoneMap {
  claim if is_well_formed(self) { is_well_formed(result) and is_merger(result, self, sets) }

  labels = set_numbers(sets, @zones.size)
  if labels[damaged_zone] != damaged_zone { panic("the supply and the damage are never merged") }

  var map = ZoneMap.empty()
  for at, zone in @zones {
    invariant has_flags_of(map.zones, @zones, labels, at)
    invariant has_meters_of(map.zones, @zones, labels, at)

    spec before = map.zones
    map.zones.grow_to(labels[at] + 1, Zone {})
    spec grown = map.zones
    map.zones[labels[at]].absorb(zone)
    proof sides.empty_zones_lose_nothing(before, grown)
    proof sides.added_meters_count(grown, map.zones, labels[at], zone.meters)
  }

  for at, crossing in @crossings {
    invariant map.crossings == relabeled(@crossings[..at], labels)

    (from, to) = (labels[crossing.from], labels[crossing.to])
    if from != to {
      map.crossings.push(Crossing { from, to, link: crossing.link })
    }
  }

  // An island that has joined the supply has finished growing.
  if @lead is some(lead) and (lead == supply_zone or labels[lead] != supply_zone) {
    map.lead = labels[lead]
  }

  map
}

// Splits the map into districts that meet only at the supply and the damage, so that closures in
// one don't affect another. Each district in which a zone needs gas is returned in the list. The
// map before it has all the rest, including the meters of the supply and the damage.
pub fn ZoneMap.districts(self) -> (ZoneMap, List<ZoneMap>) {
  claim if is_well_formed(self) and is_settled(self) {
    is_split_into(self, [result.0] + result.1) and result.1.all(district => has_island(district))
  }

  (district_of, district_count) = @district_numbers()
  var maps = @split(district_of, district_count)
  rest = maps.remove(0)
  (rest, maps)
}

// Returns each zone's district, and how many there are. All those in which no zone needs gas count
// as district 0.
fn ZoneMap.district_numbers(self) -> (List<Size>, Size) {
  claim if is_well_formed(self) { are_districts(self, result.0, result.1) }
  claim every district in 1..result.1 { has_island_in(self, result.0, district) }

  var sets = UnionFind.new()
  for at, crossing in @crossings {
    invariant every each in @crossings[..at] {
      if min(each.from, each.to) > damaged_zone {
        sets.smallest_in_set(each.from) == sets.smallest_in_set(each.to)
      }
    }

    if min(crossing.from, crossing.to) > damaged_zone { _ = sets.union(crossing.from, crossing.to) }
  }

  labels = sets.labels(@zones.size)
  var district_of_label = List.filled(@zones.size, Size(0)), count: Size = 1
  for at in damaged_zone + 1..@zones.size {
    // A district is numbered only for a zone that needs gas.
    invariant every district in 1..count {
      any zone in damaged_zone + 1..@zones.size {
        @zones[zone].needs_gas and district_of_label.get(labels[zone]) == district
      }
    }

    if @zones[at].needs_gas and district_of_label[labels[at]] == 0 {
      district_of_label[labels[at]] = count
      count += 1
    }
  }

  (labels.map(label => district_of_label[label]), count)
}

// Returns a map of each district.
fn ZoneMap.split(self, district_of: [Size], district_count: Size) -> List<ZoneMap> {
  claim result.size == district_count
  claim if is_well_formed(self)
      and is_settled(self)
      and are_districts(self, district_of, district_count) {
    is_split_into(self, result) and every district, map in result {
      if has_island_in(self, district_of, district) { has_island(map) }
    }
  }

  var maps = List.filled(district_count, ZoneMap.empty())
  maps[0].zones = copy @zones[..=damaged_zone]
  var new_numbers: List<Size> = [supply_zone, damaged_zone]
  spec var old_numbers = range_list(0, district_count).map(_ => range_list(0, 2))
  for at in damaged_zone + 1..@zones.size {
    invariant maps.size == district_count
      and old_numbers.size == district_count
      and new_numbers.size == at
    invariant every district, map in maps {
      has_zones_of(map.zones, @zones, district, district_of, new_numbers, old_numbers[district])
    }

    edit map = maps[district_of[at]]
    new_numbers.push(map.zones.size)
    map.zones.push(@zones[at])
    spec old_numbers =
      old_numbers.with_item_at(district_of[at], old_numbers[district_of[at]] + [at])
  }

  for district, edit map in maps {
    if @lead is some(lead) and (lead == supply_zone or district_of[lead] == district) {
      map.lead = new_numbers[lead]
    }
  }

  spec with_zones = maps
  for at, crossing in @crossings {
    invariant every district, map in maps {
      map.zones == with_zones[district].zones
        and map.crossings == crossings_of(@crossings[..at], district, district_of, new_numbers)
    }

    (from, to) = (new_numbers[crossing.from], new_numbers[crossing.to])
    edit map = maps[district_of[max(crossing.from, crossing.to)]]
    map.crossings.push(Crossing { from, to, link: crossing.link })
  }

  prove if is_well_formed(self)
      and is_settled(self)
      and are_districts(self, district_of, district_count) {
    is_split_into(self, maps)
  } by {
    districts_split_map(self, maps, district_of, new_numbers, old_numbers)
  }

  maps
}

// Numbers the sets from 0 in the order of their smallest members, and returns each member's number.
fn set_numbers(sets: UnionFind, member_count: Size) -> List<Size> {
  claim result.size == member_count and are_labels_of(result, sets)
  claim if member_count > 0 { result[0] == 0 }

  var numbers = List<Size>(), set_count = 0
  for member, smallest in sets.labels(member_count) {
    invariant numbers.size == member and every number in numbers { number < set_count }
    invariant every each in 0..member { numbers.get(sets.smallest_in_set(each)) == numbers[each] }
    invariant every side: List<Bool> {
      if side.size == member_count and respects(side, sets) { respects_labels(side, numbers) }
    }

    if smallest == member {
      numbers.push(set_count)
      set_count += 1
    } else {
      numbers.push(numbers[smallest])
    }
  }

  numbers
}

fn Zone.absorb(edit self, other: Zone) {
  @meters += other.meters
  @needs_gas = @needs_gas or other.needs_gas
  @is_given_up = @is_given_up or other.is_given_up
}
