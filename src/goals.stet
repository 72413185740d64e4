// The orders in which a planner can rank the acceptable plans.

pub type Goal =
  | fewest_valves             // And then the smallest outage.
  | least_outage              // And then the fewest valves.
  | within(max_valves: Size)  // The same, among the plans that close at most so many valves.

// The goal for the rest of a plan that has so many valves already. If they're too many, all that's
// left to find is the fewest that would do.
pub fn Goal.after_closing(self, valves: Size) -> Goal {
  :within(max_valves) = self else return self
  if valves > max_valves { :fewest_valves } else { :within(max_valves - valves) }
}

// A number of valves and of meters, for other plans to be measured against.
pub spec data Bound { goal: Goal, valves: Int, meters: Int }

// Whether a plan that closes so many valves and cuts off so many meters is better, by the goal.
pub spec fn Bound.is_beaten_by(self, valves: Int, meters: Int) -> Bool {
  is_gentler = meters < @meters or (meters == @meters and valves < @valves)
  match @goal {
    :fewest_valves => valves < @valves or (valves == @valves and meters < @meters)
    :least_outage => is_gentler
    :within(max_valves) => valves <= max_valves and is_gentler
  }
}

pub spec fn valves_first(valves: Int, meters: Int) -> Bound {
  Bound { goal: :fewest_valves, valves, meters }
}
