part of layout

// Whether each place so far has a name of its own, by which it can be found.
spec fn Builder.has_places(self) -> Bool {
  @place_count == @names.size
    and are_distinct(@names)
    and (every name in @names { @declared_at.has((Group.place, name)) })
    and finds_places(@junctions, @names)
    and finds_places(@pipes, @names)
}

// Whether `ends` has just the ends of the pipes in these lines.
spec fn has_ends(ends: Map<(Size, Size), Size>, lines: [Line], names: [Text]) -> Bool {
  (every end, _ in ends {
    end.0 < names.size and end.1 < names.size and is_end(lines, names[end.0], names[end.1])
  })
    and every pipe: Size {
      every junction: Size {
        if pipe < names.size
            and junction < names.size
            and is_end(lines, names[pipe], names[junction]) {
          ends.has((pipe, junction))
        }
      }
    }
}

// Whether `piped` has just the pipes in these lines, and the junctions at their ends.
spec fn Builder.has_piped(self, lines: [Line]) -> Bool {
  every place: Size {
    if place < @names.size { @piped.has(place) == is_piped(lines, @names[place]) }
  }
}

// Whether the place of each source in these lines can be found by its name.
spec fn Builder.finds_sources(self, lines: [Line]) -> Bool {
  every line in lines {
    if line.statement is :source(_, place) { @pipes.has(place) or @junctions.has(place) }
  }
}

// Where the chain of these links' valves has got to, on its way from a pipe to a junction.
spec fn chain_end(links: [Link], names: [Text], pipe: Int, junction: Int) -> Int {
  last = links.last() else return pipe
  if is_at(last, names, pipe, junction) {
    last.to
  } else {
    chain_end(links[..links.size - 1], names, pipe, junction)
  }
}

spec fn is_at(link: Link, names: [Text], pipe: Int, junction: Int) -> Bool {
  0 <= pipe < names.size
    and 0 <= junction < names.size
    and has_valve_at(link, names[pipe], names[junction])
}

// Whether each valve leads from the end of its chain to a new stub.
spec fn are_chains(fitted: [Link], lines: [Line], names: [Text]) -> Bool {
  every at, link in fitted { extends_chain(link, fitted[..at], lines, names) }
}

spec fn extends_chain(link: Link, earlier: [Link], lines: [Line], names: [Text]) -> Bool {
  link.to == names.size + earlier.size and any pipe in 0..names.size {
    any junction in 0..names.size {
      is_at(link, names, pipe, junction)
        and is_end(lines, names[pipe], names[junction])
        and link.from == chain_end(earlier, names, pipe, junction)
    }
  }
}

spec fn Builder.has_chains(self, lines: [Line]) -> Bool {
  are_chains(@links, lines, @names)
    and every end, near in @ends { near == chain_end(@links, @names, end.0, end.1) }
}

// Whether the links after the valves join the end of each chain to its junction, and nothing else.
spec fn is_laid_out(links: [Link], lines: [Line], names: [Text], valve_count: Int) -> Bool {
  0 <= valve_count <= links.size
    and are_chains(links[..valve_count], lines, names)
    and (every joint in links[valve_count..] {
      joint.valve is none and joint.to < names.size and any pipe in 0..names.size {
        is_end(lines, names[pipe], names[joint.to])
          and joint.from == chain_end(links[..valve_count], names, pipe, joint.to)
      }
    })
    and every pipe in 0..names.size {
      every junction in 0..names.size {
        if is_end(lines, names[pipe], names[junction]) {
          any at in valve_count..links.size {
            links[at].to == junction
              and links[at].from == chain_end(links[..valve_count], names, pipe, junction)
          }
        }
      }
    }
}

proof fn joints_end_chains(
  links: [Link],
  fitted: [Link],
  ends: Map<(Size, Size), Size>,
  lines: [Line],
  names: [Text],
) {
  require are_chains(fitted, lines, names), has_ends(ends, lines, names), names.size <= 1 << 56
  require every end, near in ends { near == chain_end(fitted, names, end.0, end.1) }
  require links
    == fitted
      + ends.entry_list().map(entry => Link { from: entry.value, to: entry.key.1, valve: none })
  claim is_laid_out(links, lines, names, fitted.size)
}

proof fn open_chain_carries_gas(
  fitted: [Link],
  lines: [Line],
  names: [Text],
  closure: [Bool],
  has_gas: [Bool],
  pipe: Int,
  junction: Int,
) {
  require are_distinct(names),
    are_chains(fitted, lines, names),
    supply.is_sealed(fitted, closure, has_gas)
  require 0 <= pipe < names.size,
    0 <= junction < names.size,
    not is_shut(fitted, closure, names[pipe], names[junction])
  claim (has_gas.get(chain_end(fitted, names, pipe, junction)) == true)
    == (has_gas.get(pipe) == true)
  decreases fitted.size

  if fitted.size > 0 {
    earlier = fitted[..fitted.size - 1]
    open_chain_carries_gas(earlier, lines, names, closure, has_gas, pipe, junction)
  }
}

proof fn no_pipe_is_lost(
  links: [Link],
  lines: [Line],
  names: [Text],
  valve_count: Int,
  closure: [Bool],
  starts: [Int],
) {
  require are_distinct(names),
    is_laid_out(links, lines, names, valve_count),
    closes_only_valves(links, closure)
  require starts.all(start => 0 <= start < names.size)
  claim every place in 0..names.size {
    if pipes_lead_to(lines, names, links, closure, starts, place) {
      supply.has_path(links, closure, starts, place)
    }
  }

  has_gas = range_list(0, names.size + valve_count)
    .map(place => supply.has_path(links, closure, starts, place))
  fitted = links[..valve_count]
  links_stay_in_range(links, lines, names, valve_count)
  supply.open_links_agree(links, closure, starts)
  supply.starts_have_paths(links, closure, starts)
  prove supply.is_sealed(links, closure, has_gas)
  prove every pipe in 0..names.size {
    every junction in 0..names.size {
      if is_end(lines, names[pipe], names[junction])
          and not is_shut(links, closure, names[pipe], names[junction]) {
        has_gas[pipe] == has_gas[junction]
      }
    }
  } by {
    open_chain_carries_gas(fitted, lines, names, closure, has_gas, pipe, junction)
  }

  prove obeys_pipes(has_gas[..names.size], lines, names, links, closure)
  pipes_lead_only_to(lines, names, links, closure, starts, Gas { flags: has_gas[..names.size] })
}

proof fn pipes_lead_only_to(
  lines: [Line],
  names: [Text],
  links: [Link],
  closure: [Bool],
  starts: [Int],
  gas: Gas,
) {
  require obeys_pipes(gas.flags, lines, names, links, closure),
    starts.all(start => gas.flags.get(start) == true)
  claim every place in 0..names.size {
    if pipes_lead_to(lines, names, links, closure, starts, place) { gas.flags[place] }
  }
}

proof fn links_stay_in_range(links: [Link], lines: [Line], names: [Text], valve_count: Int) {
  require is_laid_out(links, lines, names, valve_count)
  claim every link in links {
    link.from < names.size + valve_count and link.to < names.size + valve_count
  }

  prove every at in 0..=valve_count {
    every pipe in 0..names.size {
      every junction in 0..names.size {
        chain_end(links[..at], names, pipe, junction) < names.size + at
      }
    }
  }
}

// The named place whose gas a place shares. For a stub that's its pipe, or else its junction if a
// valve on the way from the pipe is closed.
spec fn anchor(fitted: [Link], names: [Text], closure: [Bool], place: Int) -> Int {
  valve = fitted.get(place - names.size)?.valve else return place
  is_past_closed = is_shut(fitted[..=place - names.size], closure, valve.pipe, valve.junction)
  names.find(if is_past_closed { valve.junction } else { valve.pipe }) else 0
}

proof fn anchor_of_chain_end(
  fitted: [Link],
  names: [Text],
  closure: [Bool],
  count: Int,
  pipe: Int,
  junction: Int,
) {
  require are_distinct(names),
    0 <= count <= fitted.size,
    every at, link in fitted { link.to == names.size + at }
  require 0 <= pipe < names.size, 0 <= junction < names.size
  claim anchor(fitted, names, closure, chain_end(fitted[..count], names, pipe, junction))
    == if is_shut(fitted[..count], closure, names[pipe], names[junction]) { junction } else { pipe }
  decreases count

  if count > 0 {
    anchor_of_chain_end(fitted, names, closure, count - 1, pipe, junction)
  }
}

proof fn open_link_keeps_gas(
  links: [Link],
  lines: [Line],
  names: [Text],
  valve_count: Int,
  closure: [Bool],
  has_gas: [Bool],
  at: Int,
) {
  require are_distinct(names), is_laid_out(links, lines, names, valve_count)
  require obeys_pipes(has_gas, lines, names, links, closure),
    0 <= at < links.size,
    closure.get(at) != true
  claim has_gas.get(anchor(links[..valve_count], names, closure, links[at].from))
    == has_gas.get(anchor(links[..valve_count], names, closure, links[at].to))

  fitted = links[..valve_count]
  link = links[at]
  is_kept = has_gas.get(anchor(fitted, names, closure, link.from))
    == has_gas.get(anchor(fitted, names, closure, link.to))
  if at < valve_count {
    prove every pipe in 0..names.size {
      every junction in 0..names.size {
        if is_at(link, names, pipe, junction)
            and link.from == chain_end(fitted[..at], names, pipe, junction) {
          is_kept
        }
      }
    } by {
      anchor_of_chain_end(fitted, names, closure, at, pipe, junction)
    }
  } else {
    prove every pipe in 0..names.size {
      if is_end(lines, names[pipe], names[link.to])
          and link.from == chain_end(fitted, names, pipe, link.to) {
        is_kept
      }
    } by {
      anchor_of_chain_end(fitted, names, closure, valve_count, pipe, link.to)
    }
  }
}

proof fn no_pipe_is_added(
  links: [Link],
  lines: [Line],
  names: [Text],
  valve_count: Int,
  closure: [Bool],
  starts: [Int],
  has_gas: [Bool],
) {
  require are_distinct(names), is_laid_out(links, lines, names, valve_count)
  require obeys_pipes(has_gas, lines, names, links, closure),
    starts.all(start => has_gas.get(start) == true)
  claim every place in 0..names.size {
    if supply.has_path(links, closure, starts, place) { has_gas[place] }
  }

  fitted = links[..valve_count]
  is_covered = range_list(0, names.size + valve_count)
    .map(place => has_gas.get(anchor(fitted, names, closure, place)) == true)
  links_stay_in_range(links, lines, names, valve_count)
  prove every at, link in links {
    if closure.get(at) != true { is_covered[link.from] == is_covered[link.to] }
  } by {
    open_link_keeps_gas(links, lines, names, valve_count, closure, has_gas, at)
  }

  supply.paths_stay_inside(links, closure, starts, is_covered)
}

proof fn paths_agree(
  links: [Link],
  lines: [Line],
  names: [Text],
  valve_count: Int,
  closure: [Bool],
  starts: [Int],
) {
  require are_distinct(names), is_laid_out(links, lines, names, valve_count)
  require closes_only_valves(links, closure), starts.all(start => 0 <= start < names.size)
  claim has_same_paths_from(links, lines, names, closure, starts)

  no_pipe_is_lost(links, lines, names, valve_count, closure, starts)
  prove every gas: Gas {
    if obeys_pipes(gas.flags, lines, names, links, closure)
        and starts.all(start => gas.flags.get(start) == true) {
      every place in 0..names.size {
        if supply.has_path(links, closure, starts, place) { gas.flags[place] }
      }
    }
  } by {
    no_pipe_is_added(links, lines, names, valve_count, closure, starts, gas.flags)
  }
}

proof fn chains_follow_pipes(links: [Link], lines: [Line], names: [Text], valve_count: Int) {
  require are_distinct(names), is_laid_out(links, lines, names, valve_count)
  claim has_same_paths(links, lines, names)

  prove every closure: List<Bool> {
    every starts: List<Int> {
      if closes_only_valves(links, closure) and starts.all(start => 0 <= start < names.size) {
        has_same_paths_from(links, lines, names, closure, starts)
      }
    }
  } by {
    paths_agree(links, lines, names, valve_count, closure, starts)
  }
}
