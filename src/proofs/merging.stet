part of zones

// Whether a side has all or none of each set.
pub spec fn respects(side: [Bool], sets: UnionFind) -> Bool {
  every zone in 0..side.size { is_in(side, sets.smallest_in_set(zone)) == side[zone] }
}

spec fn respects_labels(side: [Bool], labels: [Size]) -> Bool {
  every a in 0..labels.size {
    every b in 0..labels.size {
      if labels[a] == labels[b] { is_in(side, a) == is_in(side, b) }
    }
  }
}

// Whether two members have the same label just if they're in the same set.
spec fn are_labels_of(labels: [Size], sets: UnionFind) -> Bool {
  (every member in 0..labels.size { labels.get(sets.smallest_in_set(member)) == labels[member] })
    and every side: List<Bool> {
      if side.size == labels.size and respects(side, sets) { respects_labels(side, labels) }
    }
}

spec fn relabeled(crossings: [Crossing], labels: [Size]) -> List<Crossing> {
  crossings.filter(each => labels.get(each.from) != labels.get(each.to)).map(each => Crossing {
    from: labels.get(each.from) else 0,
    to: labels.get(each.to) else 0,
    link: each.link,
  })
}

// Whether `merged` has a zone for each label.
spec fn is_relabeling(merged: ZoneMap, map: ZoneMap, labels: [Size]) -> Bool {
  is_well_formed(map)
    and is_well_formed(merged)
    and labels.size == map.zones.size
    and labels[supply_zone] == supply_zone
    and labels[damaged_zone] == damaged_zone
    and (every label in labels { label < merged.zones.size })
    and merged.crossings == relabeled(map.crossings, labels)
    and has_flags_of(merged.zones, map.zones, labels, labels.size)
    and has_meters_of(merged.zones, map.zones, labels, labels.size)
}

// Whether any choice of `groups` has the meters of its members, among the first `count` zones.
spec fn has_meters_of(groups: [Zone], zones: [Zone], labels: [Size], count: Int) -> Bool {
  every side: List<Bool> {
    meters_outside(groups, side)
      == range_list(0, count).sum(zone => meters_lost(zones, members_of(side, labels), zone))
  }
}

// Whether each of `groups` has the flags of its members, among the first `count` zones.
spec fn has_flags_of(groups: [Zone], zones: [Zone], labels: [Size], count: Int) -> Bool {
  count <= min(zones.size, labels.size)
    and (every at in 0..count {
      labels[at] < groups.size and if zones[at].needs_gas { groups[labels[at]].needs_gas }
    })
    and (every label, group in groups {
      if group.needs_gas {
        label == supply_zone or any at in 0..count { labels[at] == label and zones[at].needs_gas }
      }
    })
    and every label, group in groups {
      if group.is_given_up {
        any at in 0..count { labels[at] == label and zones[at].is_given_up }
      }
    }
}

// Whether `merged` is the map in which each of the sets is one zone.
pub spec fn is_merger(merged: ZoneMap, map: ZoneMap, sets: UnionFind) -> Bool {
  opaque
  any labels: List<Size> {
    are_labels_of(labels, sets) and is_relabeling(merged, map, labels)
  }
}

// The members of the merged zones that are in a side.
spec fn members_of(side: [Bool], labels: [Size]) -> List<Bool> {
  labels.map(label => is_in(side, label))
}

// The merged zones that have a member in a side.
spec fn groups_of(side: [Bool], labels: [Size], group_count: Int) -> List<Bool> {
  range_list(0, group_count)
    .map(label => any at in 0..labels.size { labels[at] == label and is_in(side, at) })
}

proof fn relabeling_keeps_cuts(crossings: [Crossing], labels: [Size], side: [Bool]) {
  require every each in crossings { each.from < labels.size and each.to < labels.size }
  claim relabeled(crossings, labels).count(each => is_cut(side, each))
    == crossings.count(each => is_cut(members_of(side, labels), each))
}

proof fn relabeling_keeps_crossings(crossings: [Crossing], labels: [Size]) {
  require every each in crossings { each.from < labels.size and each.to < labels.size }
  claim every each in crossings {
    labels[each.from] == labels[each.to] or any kept in relabeled(crossings, labels) {
      kept.from == labels[each.from] and kept.to == labels[each.to]
    }
  }

  claim every kept in relabeled(crossings, labels) {
    kept.from != kept.to and any each in crossings {
      kept.from == labels[each.from] and kept.to == labels[each.to]
    }
  }
}

proof fn relabeling_keeps_snug(merged: ZoneMap, map: ZoneMap, labels: [Size], side: [Bool]) {
  require is_relabeling(merged, map, labels), is_snug(map, members_of(side, labels))
  claim is_snug(merged, side)

  relabeling_keeps_cuts(map.crossings, labels, side)
  relabeling_keeps_crossings(map.crossings, labels)
  prove every wider: List<Bool> {
    if is_inside(side, wider) and not is_in(wider, damaged_zone) and reopens(merged, side, wider) {
      valves_around(merged, wider) > valves_around(merged, side)
    }
  } by {
    relabeling_keeps_cuts(map.crossings, labels, wider)
    prove reopens(map, members_of(side, labels), members_of(wider, labels))
    sides.wider_takes_more(map, members_of(side, labels), members_of(wider, labels))
  }
}

proof fn relabeling_keeps_connected(merged: ZoneMap, map: ZoneMap, labels: [Size], side: [Bool]) {
  require is_relabeling(merged, map, labels), side.size == labels.size, is_connected(map, side)
  claim is_connected(merged, groups_of(side, labels, merged.zones.size))

  groups = groups_of(side, labels, merged.zones.size)
  relabeling_keeps_crossings(map.crossings, labels)

  prove every piece: List<Bool> {
    if piece.size == groups.size
        and is_in(piece, supply_zone)
        and is_sealed_in(merged, piece, groups) {
      is_inside(groups, piece)
    }
  } by {
    prove is_sealed_in(map, members_of(piece, labels), side)
  }
}

proof fn relabeling_keeps_contender(
  merged: ZoneMap,
  map: ZoneMap,
  labels: [Size],
  side: [Bool],
  bound: Bound,
) {
  require is_relabeling(merged, map, labels), is_contender(map, side), respects_labels(side, labels)
  require takes_at_least(merged, bound)
  claim not beats(map, side, bound)

  groups = groups_of(side, labels, merged.zones.size)
  prove members_of(groups, labels) == side
  prove meters_outside(merged.zones, groups)
    == meters_outside(map.zones, members_of(groups, labels))
  relabeling_keeps_cuts(map.crossings, labels, groups)
  relabeling_keeps_snug(merged, map, labels, groups)
  relabeling_keeps_connected(merged, map, labels, side)
}

// Merging loses no contender that has all or none of each set.
pub proof fn merger_stands_for(merged: ZoneMap, map: ZoneMap, sets: UnionFind) {
  require is_merger(merged, map, sets)
  require every side: List<Bool> {
    if is_contender(map, side) { respects(side, sets) }
  }

  claim stands_for(merged, map)

  prove every labels: List<Size> {
    if are_labels_of(labels, sets) and is_relabeling(merged, map, labels) {
      stands_for(merged, map)
    }
  } by {
    prove every bound: Bound {
      if takes_at_least(merged, bound) { takes_at_least(map, bound) }
    } by {
      prove every side: List<Bool> {
        if is_contender(map, side) { not beats(map, side, bound) }
      } by {
        relabeling_keeps_contender(merged, map, labels, side, bound)
      }
    }
  }
}

// Whether these crossings' ends are in the same set wherever both are in the side.
pub spec fn joins_within(sets: UnionFind, crossings: [Crossing], side: [Bool]) -> Bool {
  every each in crossings {
    if is_in(side, each.from) and is_in(side, each.to) {
      sets.smallest_in_set(each.from) == sets.smallest_in_set(each.to)
    }
  }
}

pub proof fn merger_settles(merged: ZoneMap, map: ZoneMap, sets: UnionFind, spared: List<Bool>) {
  require is_merger(merged, map, sets), is_nearest_minimum(map, spared)
  require respects(spared, sets), joins_within(sets, map.crossings, spared)
  claim is_settled(merged)

  prove every labels: List<Size> {
    if are_labels_of(labels, sets) and is_relabeling(merged, map, labels) { is_settled(merged) }
  } by {
    members = members_of(needs(merged), labels)
    prove respects_labels(spared, labels)
    prove is_inside(members, spared)
    prove every each in map.crossings {
      if spared[each.from] and spared[each.to] { labels[each.from] == labels[each.to] }
    }

    sides.nearest_minimum_is_snug(map, spared, members)
    relabeling_keeps_snug(merged, map, labels, needs(merged))
  }
}
