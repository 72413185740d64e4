// The network as the search sees it. A zone is a group of places that have gas or lose it together,
// and only working valves lie between zones.
import graph { UnionFind }
import ./network { Network }
import ./sides {
  is_connected, is_contender, is_cut, is_in, is_inside, is_nearest_minimum, is_settled, needs,
  is_sealed_in, is_side, is_snug, is_well_formed, reopens, stands_for, takes_at_least,
  valves_around,
}

part proofs/merging

// Every map begins with these two. All the sources count as one, since any of them can feed a
// customer, and any of them is a danger.
pub const supply_zone: Size = 0
pub const damaged_zone: Size = 1

pub data Zone {
  customers: Int = 0,
  needs_gas: Bool = false,
  is_given_up: Bool = false,  // The search has finished with the closures that leave it with gas.
}

// A working valve between two zones. `link` is its position in the network's links.
pub data Crossing { from: Size, to: Size, link: Size }

pub data ZoneMap { zones: List<Zone>, crossings: List<Crossing> }

// The damage mustn't have a path to a source with no working valve on it.
pub fn ZoneMap.of(network: Network, damage: Size) -> ZoneMap {
  var map = ZoneMap.empty(), sets = UnionFind.new()
  first = map.zones.size
  map.zones.grow_by(network.place_count, Zone {})

  _ = sets.union(damaged_zone, first + damage)
  for source in network.sources { _ = sets.union(supply_zone, first + source.place) }
  for customer in network.customers {
    map.zones[first + customer.place].absorb(Zone {
      customers: 1,
      needs_gas: customer.is_protected,
    })
  }

  for at, is_operable in network.operable() {
    (from, to) = (first + network.links[at].from, first + network.links[at].to)
    if is_operable {
      map.crossings.push(Crossing { from, to, link: at })
    } else {
      _ = sets.union(from, to)
    }
  }

  map.merged(sets)
}

fn ZoneMap.empty() -> ZoneMap {
  ZoneMap { zones: [Zone { needs_gas: true }, Zone {}], crossings: [] }
}

// The map in which each of the sets is one zone. Valves inside a zone are left out.
pub fn ZoneMap.merged(self, sets: UnionFind) -> ZoneMap {
  claim if is_well_formed(self) { is_well_formed(result) and is_merger(result, self, sets) }

  labels = set_numbers(sets, @zones.size)
  if labels[damaged_zone] != damaged_zone { panic("the supply and the damage are never merged") }

  var map = ZoneMap.empty()
  for at, zone in @zones {
    invariant has_flags_of(map.zones, @zones, labels, at)
    invariant map.zones.size > damaged_zone and map.zones[supply_zone].needs_gas

    map.zones.grow_to(labels[at] + 1, Zone {})
    map.zones[labels[at]].absorb(zone)
  }

  for at, crossing in @crossings {
    invariant map.crossings == relabeled(@crossings[..at], labels)
    invariant every each in map.crossings {
      each.from < map.zones.size and each.to < map.zones.size
    }

    (from, to) = (labels[crossing.from], labels[crossing.to])
    if from != to {
      map.crossings.push(Crossing { from, to, link: crossing.link })
    }
  }

  prove if is_well_formed(self) { is_relabeling(map, self, labels) }
  map
}

// Splits the map into districts that meet only at the supply and the damage, so that closures in
// one don't affect another. Each district in which a zone needs gas is returned in the list. The
// map before it has all the rest, including the customers of the supply and the damage.
pub fn ZoneMap.districts(self) -> (ZoneMap, List<ZoneMap>) {
  var sets = UnionFind.new()
  for crossing in @crossings {
    if min(crossing.from, crossing.to) > damaged_zone { _ = sets.union(crossing.from, crossing.to) }
  }

  labels = set_numbers(sets, @zones.size)
  var maps: List<ZoneMap> = [ZoneMap { zones: @zones[..=damaged_zone], crossings: [] }]
  var map_of_label = List.filled(@zones.size, 0)
  for at in damaged_zone + 1..@zones.size {
    if @zones[at].needs_gas and map_of_label[labels[at]] == 0 {
      map_of_label[labels[at]] = maps.size
      maps.push(ZoneMap.empty())
    }
  }

  var new_numbers: List<Size> = [supply_zone, damaged_zone]
  for at in damaged_zone + 1..@zones.size {
    edit map = maps[map_of_label[labels[at]]]
    new_numbers.push(map.zones.size)
    map.zones.push(@zones[at])
  }

  for crossing in @crossings {
    (from, to) = (new_numbers[crossing.from], new_numbers[crossing.to])
    edit map = maps[map_of_label[labels[max(crossing.from, crossing.to)]]]
    map.crossings.push(Crossing { from, to, link: crossing.link })
  }

  rest = maps.remove(0)
  (rest, maps)
}

// Numbers the sets from 0 in the order of their smallest members, and returns each member's number.
fn set_numbers(sets: UnionFind, member_count: Size) -> List<Size> {
  claim result.size == member_count and are_labels_of(result, sets)
  claim if member_count > 0 { result[0] == 0 }

  var numbers = List<Size>(), set_count = 0
  for member, smallest in sets.labels(member_count) {
    invariant numbers.size == member and every number in numbers { number < set_count }
    invariant if member == 0 { set_count == 0 } else { numbers[0] == 0 }
    invariant every each in 0..member { numbers.get(sets.smallest_in_set(each)) == numbers[each] }
    invariant every side: List<Bool> {
      if side.size == member_count and respects(side, sets) { respects_labels(side, numbers) }
    }

    if smallest == member {
      numbers.push(set_count)
      set_count += 1
    } else {
      numbers.push(numbers[smallest])
    }
  }

  numbers
}

fn Zone.absorb(edit self, other: Zone) {
  @customers += other.customers
  @needs_gas = @needs_gas or other.needs_gas
  @is_given_up = @is_given_up or other.is_given_up
}
