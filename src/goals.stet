// The orders in which a planner can rank the acceptable plans.

pub type Goal =
  | fewest_valves             // And then the smallest outage.
  | least_outage              // And then the fewest valves.
  | within(max_valves: Size)  // The same, among the plans that close at most so many valves.
