// Words an outcome for the planner. Every list is in the order of the network's description.
import ./network { Customer, Valve, total_meters }
import ./obstacles { Cause, Obstacle }
import ./repairs { Repairs }
import ./shutoff { Ending, Outcome, Plan }

const over_limit: Text = "This plan closes more valves than --max-valves allows.\n"
const out_of_time: Text = "Time ran out. This plan is acceptable, but a better one may exist.\n"

pub fn describe(pipe: Str, outcome: Outcome) -> Text {
  // A plan begins with its valves, a line each, and then the customers who lose service.
  claim if outcome is :plan(plan, _, _) {
    result.starts_with(
      "Damaged pipe: {pipe}\n\n{describe_closures(plan.valves)}\n{describe_losses(plan.cut_off)}"
    )
  }

  // After its lists come just those of the three remarks that apply, in this order.
  claim if outcome is :plan(plan, smallest_outage, ending) {
    could_save = smallest_outage < plan.cut_off.sum(customer => Int(customer.meters))
    result
      == "Damaged pipe: {pipe}\n\n{describe_plan(plan)}".bytes
        + (if could_save {
          "\nThe smallest possible outage is {smallest_outage.with_noun("meter")} (see --least-outage).\n".bytes
        } else {
          []
        })
        + (if ending is :stopped_over_limit { "\n{over_limit}".bytes } else { [] })
        + (if ending is :complete { [] } else { "\n{out_of_time}".bytes })
  }

  claim if outcome is :too_few_valves(max_valves, fewest) {
    result
      == "Damaged pipe: {pipe}\n\nNo acceptable set has at most ".bytes
        + "{max_valves.with_noun("valve")}. The fewest is {fewest.with_commas()}.\n".bytes
  }

  // A refusal says so first. It then lists everyone who's in the way, and ends with the repairs.
  claim if outcome is :blocked(in_the_way, repairs) {
    result
      == "Damaged pipe: {pipe}\n\nNo acceptable set of closures exists.\n\nIn the way:\n".bytes
        + obstacle_lines(in_the_way)
        + "\n{describe_repairs(repairs)}".bytes
  }

  // So does a refusal of the named valves, whose list begins with those that are stuck.
  claim if outcome is :conflict(conflict) {
    result
      == "Damaged pipe: {pipe}\n\nNo acceptable set of closures exists with the named valves.\n\nIn the way:\n".bytes
        + stuck_lines(conflict.stuck)
        + obstacle_lines(conflict.in_the_way)
        + "\n{describe_repairs(conflict.repairs)}".bytes
  }

  answer = match outcome {
    :plan(plan, smallest_outage, ending) =>
      describe_plan(plan) + remarks(plan, smallest_outage, ending)
    :too_few_valves(max_valves, fewest) => "No acceptable set has at most {max_valves.with_noun("valve")}. The fewest is {fewest.with_commas()}.\n"
    :blocked(in_the_way, repairs) =>
      describe_refusal("No acceptable set of closures exists.", [], in_the_way, repairs)
    :conflict(conflict) => describe_refusal(
      "No acceptable set of closures exists with the named valves.",
      conflict.stuck,
      conflict.in_the_way,
      conflict.repairs,
    )
  }

  "Damaged pipe: {pipe}\n\n{answer}"
}

fn describe_plan(plan: Plan) -> Text {
  var paragraphs: List<Text> = [describe_closures(plan.valves), describe_losses(plan.cut_off)]
  if not plan.never_supplied.is_empty() {
    names = plan.never_supplied.map(customer => customer.name)
    paragraphs.push(listing("Without supply even before the shutoff:", names))
  }

  paragraphs.join("\n")
}

fn remarks(plan: Plan, smallest_outage: Int, ending: Ending) -> Text {
  var text = ""
  if smallest_outage < total_meters(plan.cut_off) {
    meters = smallest_outage.with_noun("meter")
    text.add("\nThe smallest possible outage is {meters} (see --least-outage).\n")
  }

  if ending is :stopped_over_limit { text.add("\n{over_limit}") }
  if ending is not :complete { text.add("\n{out_of_time}") }
  text
}

fn describe_closures(valves: [Valve]) -> Text {
  claim if not valves.is_empty() {
    result == "Close {valves.size.with_noun("valve", "valves")}:\n".bytes + valve_lines(valves)
  }

  if valves.is_empty() {
    return "No valves need closing: no source is connected to this pipe.\n"
  }

  list_valves("Close {valves.size.with_noun("valve", "valves")}:", valves)
}

fn describe_losses(customers: [Customer]) -> Text {
  claim if not customers.is_empty() {
    result
      == "{customers.size.with_noun("customer loses", "customers lose")} service{outage_note(customers)}:\n".bytes
        + customers.flat_map(customer => "  {customer.name}{meters_note(customer)}\n".bytes)
  }

  if customers.is_empty() { return "No customer loses service.\n" }
  who = customers.size.with_noun("customer loses", "customers lose")
  items = customers.map(customer => "{customer.name}{meters_note(customer)}")
  proof flat_map_same(
    items,
    item => "  {item}\n".bytes,
    customers,
    customer => "  {customer.name}{meters_note(customer)}\n".bytes,
  )
  listing("{who} service{outage_note(customers)}:", items)
}

fn outage_note(customers: [Customer]) -> Text {
  if customers.all(customer => customer.meters == 1) { return "" }
  " ({total_meters(customers).with_noun("meter")})"
}

fn meters_note(customer: Customer) -> Text {
  if customer.meters == 1 { "" } else { " ({customer.meters.with_noun("meter")})" }
}

fn describe_refusal(
  verdict: Str,
  stuck: [Valve],
  in_the_way: [Obstacle],
  repairs: Repairs,
) -> Text {
  claim result
    == "{verdict}\n\nIn the way:\n".bytes
      + stuck_lines(stuck)
      + obstacle_lines(in_the_way)
      + "\n{describe_repairs(repairs)}".bytes

  "{verdict}\n\n{list_obstacles("In the way:", stuck, in_the_way)}\n{describe_repairs(repairs)}"
}

fn describe_repairs(repairs: Repairs) -> Text {
  // Every repair is listed, and it's followed by everyone who would still be in the way.
  claim if not repairs.valves.is_empty() {
    result.ends_with(
      valve_lines(repairs.valves)
        + if repairs.still_in_the_way.is_empty() {
          []
        } else {
          "\nStill in the way with every valve working:\n".bytes
            + obstacle_lines(repairs.still_in_the_way)
        }
    )
  }

  if repairs.valves.is_empty() { return "No valve repair would help.\n" }

  action = "Repairing {repairs.valves.size.with_noun("stuck valve", "stuck valves")}"
  if repairs.still_in_the_way.is_empty() {
    return list_valves("{action} would make a shutoff possible:", repairs.valves)
  }

  [
    list_valves("{action} would clear some of that:", repairs.valves),
    list_obstacles("Still in the way with every valve working:", [], repairs.still_in_the_way),
  ].join("\n")
}

spec fn valve_lines(valves: [Valve]) -> [u8] {
  valves.flat_map(valve => "  {valve.name} (on {valve.pipe} at {valve.junction})\n".bytes)
}

fn list_valves(heading: Str, valves: [Valve]) -> Text {
  claim result == "{heading}\n".bytes + valve_lines(valves)

  items = valves.map(describe_valve)
  proof flat_map_same(
    items,
    item => "  {item}\n".bytes,
    valves,
    valve => "  {valve.name} (on {valve.pipe} at {valve.junction})\n".bytes,
  )
  listing(heading, items)
}

spec fn stuck_lines(valves: [Valve]) -> [u8] {
  valves.flat_map(valve => "  valve {valve.name} is stuck open\n".bytes)
}

spec fn obstacle_lines(obstacles: [Obstacle]) -> [u8] {
  obstacles.flat_map(each => "  {role(each.cause)} {each.name} {trouble(each.cause)}\n".bytes)
}

// `stuck` has any named valves that can't be closed.
fn list_obstacles(heading: Str, stuck: [Valve], obstacles: [Obstacle]) -> Text {
  claim result == "{heading}\n".bytes + stuck_lines(stuck) + obstacle_lines(obstacles)

  stuck_items = stuck.map(valve => "valve {valve.name} is stuck open")
  items = obstacles.map(describe_obstacle)
  proof flat_map_same(
    stuck_items,
    item => "  {item}\n".bytes,
    stuck,
    valve => "  valve {valve.name} is stuck open\n".bytes,
  )
  proof flat_map_same(
    items,
    item => "  {item}\n".bytes,
    obstacles,
    each => "  {role(each.cause)} {each.name} {trouble(each.cause)}\n".bytes,
  )
  listing(heading, stuck_items + items)
}

fn describe_valve(valve: Valve) -> Text { "{valve.name} (on {valve.pipe} at {valve.junction})" }

fn describe_obstacle(obstacle: Obstacle) -> Text {
  "{role(obstacle.cause)} {obstacle.name} {trouble(obstacle.cause)}"
}

// Anyone else who can be in the way is a protected customer.
fn role(cause: Cause) -> Str {
  if cause is :source_in_zone { "source" } else { "protected customer" }
}

table trouble(cause: Cause) -> Str {
  :source_in_zone or :customer_in_zone => "has a path to the damage with no working valve on it"
  :fed_through_zone                    => "gets gas only through pipework that can't be closed off from the damage"
  :never_supplied                      => "has no supply even with every valve open"
  :cut_off_by_named                    => "has no supply once the named valves are closed"
  :rerouted_by_named                   => "is left by the named valves with gas only through pipework that can't be closed off from the damage"
}

fn listing(heading: Str, items: [Text]) -> Text {
  claim result == "{heading}\n".bytes + items.flat_map(item => "  {item}\n".bytes)

  var text = "{heading}\n"
  for item in items { text.add("  {item}\n") }
  text
}
