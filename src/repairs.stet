// When there's no acceptable shutoff, works out which stuck valves are to blame.
import ./network { Network, Valve }
import ./obstacles { Obstacle }
import ./supply

// Repairing `valves` clears every obstacle that repairs can clear, and each of them is needed for
// that. Another set might do as well.
pub data Repairs { valves: List<Valve>, still_in_the_way: List<Obstacle> }

pub fn find(network: Network, damage: Size) -> Repairs {
  require damage < network.place_count

  // The damaged zone is smallest when the nearest valves work, so no others need repair.
  has_valve = network.links.map(link => link.valve is not none)
  nearest = obstacles.border_of(network, supply.reached(network, has_valve, [damage]))
  is_operable = network.operable()
  stuck = List.filled_by(nearest.size, at => at).filter(at => nearest[at] and not is_operable[at])

  var can_close = copy is_operable
  for link in stuck { can_close[link] = true }
  still_in_the_way = obstacles.find(network, damage, can_close)
  drop_needless(network, damage, edit can_close, stuck, still_in_the_way.size)

  is_repaired = List.filled_by(can_close.size, at => can_close[at] and not is_operable[at])
  Repairs { valves: network.valves_in(is_repaired), still_in_the_way }
}

// Leaves each of the `stuck` links unrepaired if that adds no obstacle. A valve that's stuck never
// removes an obstacle, so it's enough to count them. It tries halves, since most repairs are
// needless.
fn drop_needless(
  network: Network,
  damage: Size,
  edit can_close: [Bool],
  stuck: [Int],
  obstacle_count: Int,
) {
  require damage < network.place_count, can_close.size == network.links.size

  for link in stuck { can_close[link] = false }
  if obstacles.find(network, damage, can_close).size == obstacle_count { return }

  for link in stuck { can_close[link] = true }
  if stuck.size <= 1 { return }

  half = stuck.size / 2
  drop_needless(network, damage, edit can_close, stuck[..half], obstacle_count)
  drop_needless(network, damage, edit can_close, stuck[half..], obstacle_count)
}
