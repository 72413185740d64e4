part of shutoff

// The search also counts the meters that never had gas, but they're the same for every closure.
proof fn bound_holds_for_plan(
  network: Network,
  damage: Int,
  named: [Bool],
  plan: Plan,
  bound: Bound,
) {
  require lists_losses(network, plan), plan.closure.count(is_closed => is_closed) <= bound.valves
  require bound.meters
    == plan.cut_off.sum(each => Int(each.meters))
      + plan.never_supplied.sum(each => Int(each.meters))
  claim every closure: List<Bool> {
    if zones.no_closure_beats(network, damage, bound)
        and is_acceptable(network, damage, named, closure) {
      not is_better(network, bound.goal, closure, plan.closure)
    }
  } by {
    never_had_gas = network.customers.sum(
      customer => if supply.has_gas(network, network.all_open(), customer.place) {
        0
      } else {
        Int(customer.meters)
      }
    )
    prove plan.cut_off.sum(each => Int(each.meters)) == supply.outage(network, plan.closure)
    prove supply.meters_without_gas(network, closure)
      <= supply.outage(network, closure) + never_had_gas
  }
}
