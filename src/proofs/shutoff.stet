part of shutoff

// The search also counts the meters that never had gas, but they're the same for every closure.
proof fn bound_holds_for_plan(
  network: Network,
  severed: Network,
  damage: Size,
  named: [Bool],
  plan: Plan,
  goal: Goal,
  bound: Bound,
) {
  require naming.is_severed(severed, network, named), damage < network.place_count

  spec named_count = named.count(is_named => is_named)

  require bound.goal == goal.after_closing(named_count)
  require lists_losses(network, plan),
    plan.closure.count(is_closed => is_closed) <= bound.valves + named_count
  require bound.meters
    == plan.cut_off.sum(each => Int(each.meters))
      + plan.never_supplied.sum(each => Int(each.meters))

  claim every closure: List<Bool> {
    if zones.no_closure_beats(severed, damage, bound)
        and is_acceptable(network, damage, named, closure) {
      not is_better(network, goal, closure, plan.closure)
    }
  } by {
    others = naming.without_named(closure, named)
    naming.severing_keeps_gas(network, severed, damage, named, closure, others)
    naming.valves_add_up(closure, others, named)
    prove obstacles.closes_only(others, severed.operable())
    prove not zones.closure_beats(severed, others, bound)

    never_had_gas = network.customers.sum(
      customer => if supply.has_gas(network, network.all_open(), customer.place) {
        0
      } else {
        Int(customer.meters)
      }
    )
    prove plan.cut_off.sum(each => Int(each.meters)) == supply.outage(network, plan.closure)
    prove supply.meters_without_gas(network, closure)
      <= supply.outage(network, closure) + never_had_gas
  }
}
