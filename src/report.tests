// Reads the printed answer as a planner would, and holds it to the model.
import random
import ./goals { Goal }
import ./helpers { read_damaged }
import ./model { Town, number_in }
import ./naming
import ./shutoff

// What's printed for a town whose lines are in any order.
fn printed(town: Town, goal: Goal, seed: u64) -> Text {
  description = town.description()
  var lines = description.lines(), rng = random.new(seed)
  rng.shuffle(edit lines)
  (network, damage) = read_damaged(lines.join("\n"))
  named = naming.look_up(network, town.valve_names())
  describe("p0", shutoff.decide(network, damage, named, goal, () => :plenty))
}

// The items under the heading that contains these words.
fn items_under(text: Str, heading: Str) -> List<Text> {
  var items = List<Text>(), is_under = false
  for line in text.lines() {
    item = line.strip_prefix("  ") else {
      is_under = line.contains(heading)
      continue
    }

    if is_under { items.push(item) }
  }

  items
}

fn valves_under(text: Str, heading: Str, town: Town) -> List<Int> {
  items_under(text, heading).map(item => {
    at = number_in(item.cut(' ').0)
    expect item == "v{at} (on p{town.valves[at].pipe} at j{town.valves[at].junction})"
    at
  })
}

// Why a named valve, a source or a protected customer that's in the way is so.
fn reason_for(name: Str, town: Town) -> Str {
  if name.starts_with("valve ") { return "is stuck open" }

  exposed = "has a path to the damage with no working valve on it"
  customer = name.strip_prefix("protected customer ") else return exposed
  if town.never_supplied().has(customer) { return "has no supply even with every valve open" }
  if town.cut_off(town.named).has(customer) {
    return "has no supply once the named valves are closed"
  }

  if town.is_exposed(town.customers[number_in(customer)].place) { return exposed }
  if not town.named.is_empty() {
    return "is left by the named valves with gas only through pipework that can't be closed off from the damage"
  }

  "gets gas only through pipework that can't be closed off from the damage"
}

fn all_in_the_way(town: Town) -> List<Text> {
  town.named_and_stuck().map(at => "valve v{at}") + town.in_the_way()
}

fn expect_obstacles(items: [Text], town: Town) {
  expect items.sorted()
    == all_in_the_way(town).map(name => "{name} {reason_for(name, town)}").sorted()
}

fn expect_true_refusal(text: Str, town: Town) {
  in_the_way = all_in_the_way(town)
  expect_obstacles(items_under(text, "In the way:"), town)

  like_new = town.fully_repaired()
  left = all_in_the_way(like_new)
  expect text.contains("No valve repair would help") == (left == in_the_way)
  expect text.contains("would make a shutoff possible") == left.is_empty()
  if left != in_the_way {
    expect_obstacles(items_under(text, "Still in the way"), like_new)
  }

  repairs = valves_under(text, "Repairing", town)
  expect all_in_the_way(town.repaired(repairs)) == left
  for valve in repairs {
    expect all_in_the_way(town.repaired(repairs.filter(other => other != valve))) != left
  }
}

fn with_meters(name: Str, town: Town) -> Text {
  meters = town.customers[number_in(name)].meters
  if meters > 1 { "{name} ({meters} meters)" } else { "{name}" }
}

fn expect_true_answer(town: Town, closures: [List<Int>], goal: Goal, seed: u64) {
  text = printed(town, goal, seed)
  cheapest = town.best_rank(closures, :fewest_valves)
  expect text.contains("No acceptable set of closures exists") == (cheapest is none)
  (fewest, _) = cheapest else return expect_true_refusal(text, town)

  best_rank = town.best_rank(closures, goal)
  expect text.ends_with(". The fewest is {fewest}.\n") == (best_rank is none)
  if best_rank is none { return }

  closed = valves_under(text, "Close ", town)
  cut_off = items_under(text, " service")
  expect town.is_acceptable(closed)
    and cut_off.sorted() == town.cut_off(closed).map(name => with_meters(name, town))
  expect best_rank == town.rank(closed, goal)
  expect text.contains(" service ({town.outage(closed)} meters):\n")
    == (town.outage(closed) > cut_off.size)
  expect items_under(text, "Without supply").sorted() == town.never_supplied()
  expect text.contains("No valves need closing") == closed.is_empty()
  expect text.contains("No customer loses service") == cut_off.is_empty()

  smallest = town.smallest_outage(closures) else panic("there's an acceptable closure")
  noun = if smallest == 1 { "meter" } else { "meters" }
  if smallest < town.outage(closed) {
    expect text.ends_with(
      "\n\nThe smallest possible outage is {smallest} {noun} (see --least-outage).\n"
    )
  } else {
    expect not text.contains("smallest")
  }
}

fn expect_true_for_each_goal(town: Town, closures: [List<Int>], seed: u64) {
  acceptable = closures.filter(closed => town.is_acceptable(closed))
  for goal in town.goals(acceptable) { expect_true_answer(town, acceptable, goal, seed) }
}

fn expect_true_answers(seed: u64) {
  (untidy, tangled) = (model.untidy_town(seed), model.tangled_town(seed))
  expect_true_for_each_goal(untidy, untidy.every_closure(), seed)
  expect_true_for_each_goal(tangled, tangled.every_split(), seed)
}

test "all that's printed is true of the town, whatever the order of its lines" {
  for seed in 0..400 { expect_true_answers(u64(seed)) }
}

test "the same, for new towns in each long run" (seed: u64) { expect_true_answers(seed) }

fn expect_true_answers_with_named_valves(seed: u64) {
  tangled = model.tangled_town(seed).with_named_valves(seed)
  expect_true_for_each_goal(tangled, tangled.every_split(), seed)

  plain = model.untidy_town(seed)
  untidy = plain.with_named_valves(seed)
  if plain.has_plan() {
    expect_true_for_each_goal(untidy, untidy.every_closure(), seed)
  } else {
    expect printed(untidy, :fewest_valves, seed) == printed(plain, :fewest_valves, seed)
  }
}

test "all that's printed is true of the plans that include the named valves" {
  for seed in 0..400 { expect_true_answers_with_named_valves(u64(seed)) }
}

test "the same, with new towns and named valves in each long run" (seed: u64) {
  expect_true_answers_with_named_valves(seed)
}
