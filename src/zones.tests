import ./helpers { read_damaged }

test "a zone spans stuck valves, and all the sources share one" {
  description = """
    junction a b c d e
    pipe ab a b
    pipe bc b c
    pipe cd c d
    pipe de d e
    valve west ab a
    valve seized bc b stuck
    valve middle cd c
    valve east de e
    source gate a
    source tank e
    customer home ab
    customer shop c meters 5
    customer clinic d protected
    """
  (network, damage) = read_damaged(description, "bc")
  expect ZoneMap.of(network, damage) == ZoneMap {
    zones: [Zone { needs_gas: true }, Zone { meters: 6 }, Zone { meters: 1, needs_gas: true }],
    crossings: [
      Crossing { from: damaged_zone, to: supply_zone, link: 0 },
      Crossing { from: 2, to: damaged_zone, link: 2 },
      Crossing { from: 2, to: supply_zone, link: 3 },
    ],
  }
}

test "merging adds up meters, and drops the valves between the merged zones" {
  var map = ZoneMap.empty(), sets = UnionFind.new()
  map.zones.extend([Zone { meters: 3, needs_gas: true }, Zone { meters: 4 }])
  map.crossings = [Crossing { from: 2, to: 3, link: 7 }, Crossing { from: 3, to: 1, link: 8 }]
  _ = sets.union(3, 2)

  expect map.merged(sets).zones[2..] == [Zone { meters: 7, needs_gas: true }]
  expect map.merged(sets).crossings == [Crossing { from: 2, to: 1, link: 8 }]
}

test "districts share only the supply and the damage" {
  var map = ZoneMap.empty()
  map.zones[damaged_zone].meters = 5
  map.zones.extend([Zone { needs_gas: true }, Zone { meters: 3 }, Zone { meters: 4 }])
  for link, (from, to) in [(0, 1), (0, 3), (3, 1), (0, 4), (4, 2), (1, 2)] {
    map.crossings.push(Crossing { from, to, link })
  }

  (rest, [district]) = map.districts() else panic("only one zone needs gas")
  expect rest.zones.map(zone => zone.meters) == [0, 5, 3]
  expect rest.crossings.map(each => (each.from, each.to, each.link))
    == [(0, 1, 0), (0, 2, 1), (2, 1, 2)]
  expect district.zones.map(zone => zone.meters) == [0, 0, 0, 4]
  expect district.crossings.map(each => (each.from, each.to, each.link))
    == [(0, 3, 3), (3, 2, 4), (1, 2, 5)]
}

test "the lead follows its zone through merging and splitting, until it joins the supply" {
  var map = ZoneMap.empty(), sets = UnionFind.new()
  map.zones.extend([Zone { needs_gas: true }, Zone {}, Zone { needs_gas: true }])
  map.crossings = [Crossing { from: 3, to: 4, link: 0 }]
  map.lead = 4
  expect map.districts().1.map(district => district.lead) == [none, 3]

  _ = sets.union(3, 4)
  expect map.merged(sets).lead == 3
  _ = sets.union(supply_zone, 4)
  expect map.merged(sets).lead is none

  map.lead = supply_zone
  expect map.merged(sets).lead == supply_zone
  expect map.districts().1.all(district => district.lead == supply_zone)
}
