part of min_cut

// How much of a crossing's flow goes into a side.
spec fn gain(crossing: Crossing, flow: Flow, side: [Bool]) -> Int {
  (if is_in(side, crossing.to) { flow.amount } else { 0 })
    - (if is_in(side, crossing.from) { flow.amount } else { 0 })
}

// How much flows into a side by the first `count` crossings.
spec fn inflow(crossings: [Crossing], flows: [Flow], side: [Bool], count: Int) -> Int {
  decreases count

  if not (0 < count <= min(crossings.size, flows.size)) { return 0 }
  inflow(crossings, flows, side, count - 1) + gain(crossings[count - 1], flows[count - 1], side)
}

// Whether those of the first `count` crossings that are around a side all carry flow into it.
spec fn is_full(crossings: [Crossing], flows: [Flow], side: [Bool], count: Int) -> Bool {
  count <= min(crossings.size, flows.size) and every at in 0..count {
    if is_cut(side, crossings[at]) { gain(crossings[at], flows[at], side) == 1 }
  }
}

spec fn total_in(side: [Bool], amounts: [Int]) -> Int {
  range_list(0, amounts.size)
    .sum(zone => if is_in(side, zone) { amounts.get(zone) else 0 } else { 0 })
}

proof fn adding_changes_totals(amounts: [Int], zone: Int, added: Int) {
  claim if 0 <= zone < amounts.size {
    every side: List<Bool> {
      total_in(side, amounts.with_item_at(zone, amounts[zone] + added))
        == total_in(side, amounts) + if is_in(side, zone) { added } else { 0 }
    }
  }
}

proof fn flow_bounds_cut(crossings: [Crossing], flows: [Flow], side: [Bool], count: Int) {
  require 0 <= count <= crossings.size, flows.size == crossings.size
  claim inflow(crossings, flows, side, count)
    <= crossings[..count].count(each => is_cut(side, each))
  claim is_full(crossings, flows, side, count)
    == (inflow(crossings, flows, side, count)
      == crossings[..count].count(each => is_cut(side, each)))
  decreases count

  if count > 0 { flow_bounds_cut(crossings, flows, side, count - 1) }
}
