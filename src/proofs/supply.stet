part of supply

pub spec fn are_adjacent(links: [Link], closure: [Bool], a: Int, b: Int) -> Bool {
  any at, link in links {
    closure.get(at) != true
      and ((link.from == a and link.to == b) or (link.from == b and link.to == a))
  }
}

// Whether no open link leads into or out of the places that are flagged.
pub spec fn is_sealed(links: [Link], closure: [Bool], is_inside: [Bool]) -> Bool {
  every at, link in links {
    closure.get(at) == true
      or (is_inside.get(link.from) == true) == (is_inside.get(link.to) == true)
  }
}

proof fn is_path(links: [Link], closure: [Bool], starts: [Int], place: Int, steps: Steps) {
  require is_within(links, closure, starts, place, steps.count)
  claim has_path(links, closure, starts, place)
}

pub proof fn path_extends(links: [Link], closure: [Bool], starts: [Int], place: Int, next: Int) {
  require has_path(links, closure, starts, place), are_adjacent(links, closure, place, next)
  claim has_path(links, closure, starts, next)

  prove every steps: Steps {
    if is_within(links, closure, starts, place, steps.count) {
      has_path(links, closure, starts, next)
    }
  } by {
    is_path(links, closure, starts, next, Steps { count: max(steps.count, 0) + 1 })
  }
}

proof fn steps_stay_inside(
  links: [Link],
  closure: [Bool],
  starts: [Int],
  is_inside: [Bool],
  place: Int,
  steps: Int,
) {
  require is_sealed(links, closure, is_inside),
    every start in starts { is_inside.get(start) == true }
  claim if is_within(links, closure, starts, place, steps) { is_inside.get(place) == true }
  decreases steps

  if steps > 0 {
    prove every link in links {
      (if is_within(links, closure, starts, link.from, steps - 1) {
        is_inside.get(link.from) == true
      })
        and (if is_within(links, closure, starts, link.to, steps - 1) {
          is_inside.get(link.to) == true
        })
    } by {
      steps_stay_inside(links, closure, starts, is_inside, link.from, steps - 1)
      steps_stay_inside(links, closure, starts, is_inside, link.to, steps - 1)
    }
  }
}

pub proof fn paths_stay_inside(links: [Link], closure: [Bool], starts: [Int], is_inside: [Bool]) {
  require is_sealed(links, closure, is_inside),
    every start in starts { is_inside.get(start) == true }
  claim every place in 0..is_inside.size {
    if has_path(links, closure, starts, place) { is_inside[place] }
  }

  prove every place in 0..is_inside.size {
    if has_path(links, closure, starts, place) { is_inside[place] }
  } by {
    prove every steps: Steps {
      if is_within(links, closure, starts, place, steps.count) { is_inside[place] }
    } by {
      steps_stay_inside(links, closure, starts, is_inside, place, steps.count)
    }
  }
}

pub proof fn open_links_agree(links: [Link], closure: [Bool], starts: [Int]) {
  claim every at, link in links {
    if closure.get(at) != true {
      has_path(links, closure, starts, link.from) == has_path(links, closure, starts, link.to)
    }
  }

  prove every at, link in links {
    if closure.get(at) != true {
      has_path(links, closure, starts, link.from) == has_path(links, closure, starts, link.to)
    }
  } by {
    if has_path(links, closure, starts, link.from) {
      path_extends(links, closure, starts, link.from, link.to)
    }
  }
}

pub proof fn starts_have_paths(links: [Link], closure: [Bool], starts: [Int]) {
  claim every start in starts { has_path(links, closure, starts, start) }
}

pub proof fn closing_adds_no_gas(network: Network, closure: [Bool]) {
  claim every place in 0..network.place_count {
    if has_gas(network, closure, place) { has_gas(network, network.all_open(), place) }
  }

  starts = network.sources.map(source => Int(source.place))
  had_gas =
    range_list(0, network.place_count).map(place => has_gas(network, network.all_open(), place))
  open_links_agree(network.links, network.all_open(), starts)
  paths_stay_inside(network.links, closure, starts, had_gas)
}
