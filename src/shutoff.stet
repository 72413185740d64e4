// Decides on a shutoff. However its closure was found, a plan is checked against the whole network
// before it's returned.
import ./goals { Bound, Goal }
import ./naming { Conflict, Prospect }
import ./network { Customer, Network, Valve, total_meters }
import ./obstacles { Obstacle, Survey }
import ./repairs { Repairs }
import ./search
import ./supply
import ./timing { TimeLeft }
import ./zones { ZoneMap }

part proofs/shutoff

pub data Plan {
  closure: List<Bool>,  // A flag for each link, which is set if its valve is to be closed.
  valves: List<Valve>,
  cut_off: List<Customer>,
  never_supplied: List<Customer>,
}

// How the search ended. Only one that was stopped can leave a plan with more valves than were
// allowed.
pub type Ending = complete | stopped | stopped_over_limit

pub type Outcome =
  | plan(plan: Plan, smallest_outage: Int, ending: Ending)
  | too_few_valves(max_valves: Size, fewest: Size)
  | blocked(in_the_way: List<Obstacle>, repairs: Repairs)
  | conflict(Conflict)  // There are shutoffs, but none has all the named valves.

pub spec fn is_acceptable(network: Network, damage: Int, named: [Bool], closure: [Bool]) -> Bool {
  closure.size == network.links.size
    and naming.includes(closure, named)
    and obstacles.is_safe(network, damage, closure)
    and every at, link in network.links {
      if closure[at] { link.valve is some(valve) and not valve.is_stuck }
    }
}

spec fn is_better(network: Network, goal: Goal, closure: [Bool], other: [Bool]) -> Bool {
  Bound {
    goal,
    valves: other.count(is_closed => is_closed),
    meters: supply.outage(network, other),
  }.is_beaten_by(closure.count(is_closed => is_closed), supply.outage(network, closure))
}

// `named` flags the links whose valves the plan has to include.
pub fn decide(
  network: Network,
  damage: Size,
  named: [Bool],
  goal: Goal,
  time_left: fn() -> TimeLeft,
) -> Outcome {
  require damage < network.place_count, named.size == network.links.size
  claim if result is :plan(plan, _, _) {
    is_acceptable(network, damage, named, plan.closure) and lists_losses(network, plan)
  }

  claim if result is :plan(plan, _, _) { network.lists_flagged(plan.closure, plan.valves) }

  // No acceptable plan is better, unless the search was stopped.
  claim if result is :plan(plan, _, :complete) {
    every closure: List<Bool> {
      if is_acceptable(network, damage, named, closure) {
        not is_better(network, goal, closure, plan.closure)
      }
    }
  }

  claim if result is :plan(plan, _, ending) {
    (ending == :stopped_over_limit)
      == (goal is :within(max_valves) and plan.valves.size > max_valves)
  }

  // The fewest valves can really be had, and they're more than were allowed.
  claim if result is :too_few_valves(max_valves, fewest) {
    goal == :within(max_valves)
      and fewest > max_valves
      and (any closure: List<Bool> {
        is_acceptable(network, damage, named, closure)
          and closure.count(is_closed => is_closed) == fewest
      })
      and every closure: List<Bool> {
        if is_acceptable(network, damage, named, closure) {
          closure.count(is_closed => is_closed) >= fewest
        }
      }
  }

  claim if result is :plan(_, smallest_outage, _) {
    (any closure: List<Bool> {
      is_acceptable(network, damage, named, closure)
        and supply.outage(network, closure) == smallest_outage
    })
      and every closure: List<Bool> {
        if is_acceptable(network, damage, named, closure) {
          supply.outage(network, closure) >= smallest_outage
        }
      }
  }

  // Whether the pipe is refused, and what's said then, has nothing to do with the named valves.
  claim (result is :blocked(_, _))
    == not obstacles.can_shut_off(network, damage, network.operable())
  claim if result is :blocked(in_the_way, _) {
    not in_the_way.is_empty()
      and every closure: List<Bool> { not is_acceptable(network, damage, named, closure) }
  }

  claim if result is :blocked(in_the_way, advice) {
    obstacles.names_all(network, damage, network.operable(), in_the_way)
      and repairs.is_sound(network, damage, advice)
      and repairs.raises_no_false_hope(network, damage, advice)
  }

  claim if result is :conflict(conflict) {
    conflict.stuck.size + conflict.in_the_way.size > 0
      and every closure: List<Bool> { not is_acceptable(network, damage, named, closure) }
  }

  claim if result is :conflict(conflict) {
    naming.names_all(network, damage, named, conflict)
      and naming.raises_no_false_hope(network, damage, named, conflict.repairs)
  }

  Survey { in_the_way, smallest_outage } = obstacles.survey(network, damage, network.operable())
  if not in_the_way.is_empty() { return :blocked(in_the_way, repairs.find(network, damage)) }

  // With no valve named, severing would only copy the network, and there'd be nothing new to
  // assess.
  is_any_named = named.has(true)
  severed = if is_any_named { naming.sever(network, named) } else { network }
  prospect = if is_any_named {
    naming.assess(network, severed, damage, named)
  } else {
    Prospect.possible(smallest_outage)
  }

  match take prospect {
    :conflict(conflict) => :conflict(conflict)
    :possible(least) => best_plan(network, severed, damage, named, goal, least, time_left)
  }
}

// Searches the severed network for the valves to close besides the named ones.
fn best_plan(
  network: Network,
  severed: Network,
  damage: Size,
  named: [Bool],
  goal: Goal,
  smallest_outage: Int,
  time_left: fn() -> TimeLeft,
) -> Outcome {
  require damage < network.place_count, named.size == network.links.size
  proved require naming.is_severed(severed, network, named)

  var was_stopped = false
  named_count = named.count(is_named => is_named)
  goal_for_others = goal.after_closing(named_count)
  cut = search.best_closure(
    ZoneMap.of(severed, damage),
    goal_for_others,
    edit was_stopped,
    time_left,
  ) else panic("with no obstacles, there's an acceptable closure")

  var closure = network.all_open()
  for at, link in cut.links {
    invariant closure.count(is_closed => is_closed) <= at

    closure[link] = true
  }

  plan = checked_plan(network, damage, named, naming.union(closure, named))
    else panic("the search's closure is acceptable")
  if total_meters(plan.cut_off) + total_meters(plan.never_supplied) != cut.meters {
    panic("the search counts the meters that its closure leaves without gas")
  }

  proof naming.valves_add_up(plan.closure, closure, named)
  proof bound_holds_for_plan(
    network,
    severed,
    damage,
    named,
    plan,
    goal,
    cut.bound(goal_for_others),
  )
  if goal is :within(max_valves) and plan.valves.size > max_valves {
    if was_stopped { return :plan(plan, smallest_outage, :stopped_over_limit) }
    proof bound_holds_for_plan(
      network,
      severed,
      damage,
      named,
      plan,
      :fewest_valves,
      cut.bound(:fewest_valves),
    )
    return :too_few_valves(max_valves, plan.valves.size)
  }

  :plan(plan, smallest_outage, if was_stopped { :stopped } else { :complete })
}

spec fn lists_losses(network: Network, plan: Plan) -> Bool {
  never_supplied = network.customers.filter(
    customer => not supply.has_gas(network, network.all_open(), customer.place)
  )
  cut_off = network.customers.filter(
    customer => supply.has_gas(network, network.all_open(), customer.place)
      and not supply.has_gas(network, plan.closure, customer.place)
  )

  plan.cut_off == cut_off and plan.never_supplied == never_supplied
}

// Returns none if the closure isn't acceptable.
fn checked_plan(network: Network, damage: Size, named: [Bool], closure: [Bool]) -> Plan? {
  require damage < network.place_count, closure.size == network.links.size
  require named.size == network.links.size
  claim (result is not none) == is_acceptable(network, damage, named, closure)
  claim if result is some(plan) { plan.closure == closure and lists_losses(network, plan) }
  claim if result is some(plan) { network.lists_flagged(closure, plan.valves) }
  claim if result is some(plan) { plan.valves.size == closure.count(is_closed => is_closed) }

  for at, is_operable in network.operable() {
    if closure[at] and not is_operable { return none }
    if named[at] and not closure[at] { return none }
  }

  had_gas = supply.supplied(network, network.all_open())
  has_gas = supply.supplied(network, closure)
  if has_gas[damage] { return none }
  if network.customers.any(customer => customer.is_protected and not has_gas[customer.place]) {
    return none
  }

  Plan {
    closure,
    valves: network.valves_in(closure),
    cut_off: network.customers.filter(
      customer => had_gas[customer.place] and not has_gas[customer.place]
    ),
    never_supplied: network.customers.filter(customer => not had_gas[customer.place]),
  }
}
