import ./zones { Zone }

// Two valves lead from the damage to zone 2, one from there to zone 3, and one on to the supply.
fn street() -> ZoneMap {
  ZoneMap {
    zones: [Zone { needs_gas: true }, Zone {}, Zone {}, Zone {}],
    crossings: [
      Crossing { from: 1, to: 2, link: 0 },
      Crossing { from: 2, to: 1, link: 1 },
      Crossing { from: 3, to: 2, link: 2 },
      Crossing { from: 3, to: 0, link: 3 },
    ],
  }
}

test "of two minimum cuts, the one nearer to the damage is chosen" {
  expect spared_zones(street()) == [true, false, false, true]
}

test "the check takes a maximum flow, and refuses one that's too small or that leaks" {
  expect spared_by(street(), [:idle, :backward, :backward, :forward]) == spared_zones(street())
  expect spared_by(street(), [:idle, :idle, :idle, :idle]) is none
  expect spared_by(street(), [:forward, :backward, :backward, :forward]) is none
  expect spared_by(street(), [:idle, :idle, :idle, :forward]) is none
}
