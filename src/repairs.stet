// When there's no acceptable shutoff, works out which stuck valves are to blame.
import ./network { Network, Valve }
import ./obstacles { Obstacle }
import ./supply

part proofs/repairs

// Repairing `valves` clears every obstacle that repairs can clear, and each of them is needed for
// that. Another set might do as well.
pub data Repairs {
  is_repaired: List<Bool>,  // A flag for each link, which is set if its valve is to be repaired.
  valves: List<Valve>,
  still_in_the_way: List<Obstacle>,
}

// The links that could be closed if every valve worked.
pub spec fn all_valves(network: Network) -> List<Bool> {
  network.links.map(link => link.valve is not none)
}

// The links that could be closed once the flagged ones were repaired.
pub spec fn working_after(network: Network, is_repaired: [Bool]) -> List<Bool> {
  range_list(0, network.links.size).map(
    at => network.links.get(at)?.valve is some(valve)
      and (not valve.is_stuck or is_repaired.get(at) == true)
  )
}

// Whether the advice names only stuck valves, clears all that any repairs could, has no valve to
// spare, and says rightly who is left.
pub spec fn is_sound(network: Network, damage: Int, repairs: Repairs) -> Bool {
  working = working_after(network, repairs.is_repaired)
  left = repairs.still_in_the_way.size
  network.lists_flagged(repairs.is_repaired, repairs.valves)
    and repairs.valves.all(valve => valve.is_stuck)
    and obstacles.names_all(network, damage, all_valves(network), repairs.still_in_the_way)
    and obstacles.count(network, damage, working) == left
    and every at, is_repaired in repairs.is_repaired {
      if is_repaired {
        obstacles.count(network, damage, working.with_item_at(at, false)) > left
      }
    }
}

// Whether "would make a shutoff possible" and "No valve repair would help" are true when they're
// said.
pub spec fn raises_no_false_hope(network: Network, damage: Int, repairs: Repairs) -> Bool {
  repairs.still_in_the_way.is_empty()
      == obstacles.can_shut_off(network, damage, working_after(network, repairs.is_repaired))
    and repairs.valves.is_empty() == every is_repaired: List<Bool> {
      obstacles.count(network, damage, working_after(network, is_repaired))
        == obstacles.count(network, damage, network.operable())
    }
}

pub fn find(network: Network, damage: Size) -> Repairs {
  require damage < network.place_count
  claim is_sound(network, damage, result)
  claim raises_no_false_hope(network, damage, result)

  // The damaged zone is smallest when the nearest valves work, so no others need repair.
  has_valve = network.links.map(link => link.valve is not none)
  in_zone = supply.reached(network, has_valve, [damage])
  nearest = obstacles.border_of(network, in_zone)
  is_operable = network.operable()

  var can_close = List.filled_by(nearest.size, at => is_operable[at] or nearest[at])
  still_in_the_way = obstacles.survey(network, damage, has_valve).in_the_way
  proof obstacles.border_is_enough(network, damage, has_valve, in_zone, nearest, can_close)

  // Each trial of a repair goes over the whole network, so skip those that are plainly needed.
  is_needed = obstacles.sole_guards(network, damage, can_close)
  doubtful = List
    .filled_by(nearest.size, at => at)
    .filter(at => nearest[at] and not is_operable[at] and not is_needed[at])
  prove every at in 0..nearest.size {
    if nearest[at] and not is_operable[at] and not is_needed[at] { doubtful.has(at) }
  }

  spec with_nearest = can_close
  drop_needless(network, damage, edit can_close, doubtful, still_in_the_way.size)
  prove every at in 0..can_close.size {
    if is_needed[at] {
      obstacles.count(network, damage, can_close.with_item_at(at, false)) > still_in_the_way.size
    }
  } by {
    obstacles.more_valves_never_hurt(
      network,
      damage,
      can_close.with_item_at(at, false),
      with_nearest.with_item_at(at, false),
    )
  }

  is_repaired = List.filled_by(can_close.size, at => can_close[at] and not is_operable[at])
  prove working_after(network, is_repaired) == can_close
  repairs = Repairs { is_repaired, valves: network.valves_in(is_repaired), still_in_the_way }
  prove is_sound(network, damage, repairs)
  proof sound_advice_is_true(network, damage, repairs)
  repairs
}

// Leaves each of the `stuck` links unrepaired if that adds no obstacle. A valve that's stuck never
// removes an obstacle, so it's enough to count them. It tries halves, since most repairs are
// needless.
fn drop_needless(
  network: Network,
  damage: Size,
  edit can_close: [Bool],
  stuck: [Int],
  obstacle_count: Int,
) {
  require damage < network.place_count, can_close.size == network.links.size
  proved require is_increasing(stuck), every link in stuck { can_close.get(link) == true }
  proved require obstacles.count(network, damage, can_close) == obstacle_count
  claim obstacles.count(network, damage, can_close) == obstacle_count
  claim every at in 0..can_close.size { stuck.has(at) or can_close[at] == (old can_close)[at] }
  claim every link in stuck {
    if can_close[link] {
      obstacles.count(network, damage, can_close.with_item_at(link, false)) > obstacle_count
    }
  }

  spec given = can_close
  set_all(edit can_close, stuck, false)
  if obstacles.survey(network, damage, can_close).in_the_way.size == obstacle_count { return }

  spec without = can_close
  set_all(edit can_close, stuck, true)
  prove can_close == given
  if stuck.size <= 1 {
    prove if stuck.size == 1 { without == can_close.with_item_at(stuck[0], false) }
    return
  }

  half = stuck.size / 2
  drop_needless(network, damage, edit can_close, stuck[..half], obstacle_count)
  spec halfway = can_close
  drop_needless(network, damage, edit can_close, stuck[half..], obstacle_count)
  prove every link in stuck[..half] {
    if can_close[link] {
      obstacles.count(network, damage, can_close.with_item_at(link, false)) > obstacle_count
    }
  } by {
    obstacles.more_valves_never_hurt(
      network,
      damage,
      can_close.with_item_at(link, false),
      halfway.with_item_at(link, false),
    )
  }
}

fn set_all(edit flags: [Bool], links: [Int], flag: Bool) {
  claim every at in 0..flags.size {
    flags[at] == if links.has(at) { flag } else { (old flags)[at] }
  }

  for link in links { flags[link] = flag }
}
