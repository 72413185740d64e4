// What a description means, which the claims in layout.stet hold the network to.
part of layout

// A description, less any byte-order mark.
spec fn without_mark(bytes: [u8]) -> [u8] {
  if bytes.starts_with([0xef, 0xbb, 0xbf]) { bytes[3..] } else { bytes }
}

// A line's words, up to any comment. That's the whole line if its first word begins with #, and
// otherwise it starts at a # that stands alone.
spec fn words_in(line: [u8]) -> List<[u8]> {
  words = line.word_list()
  if words.size > 0 and words[0].starts_with("#") { return [] }
  words[..words.find_where(word => word == "#") else words.size]
}

// The words that a statement is written with.
spec fn spelling(statement: Statement) -> List<[u8]> {
  words: List<Str> = match statement {
    :junctions(names) => ["junction"] + names
    :pipe(name, from, to) => ["pipe", name, from, to]
    :valve(name, pipe, junction, false) => ["valve", name, pipe, junction]
    :valve(name, pipe, junction, true) => ["valve", name, pipe, junction, "stuck"]
    :source(name, place) => ["source", name, place]
    :customer(name, place, false, none) => ["customer", name, place]
    :customer(name, place, true, none) => ["customer", name, place, "protected"]
    :customer(name, place, false, some(digits)) => ["customer", name, place, "meters", digits]
    :customer(name, place, true, some(digits)) => [
      "customer",
      name,
      place,
      "protected",
      "meters",
      digits,
    ]
  }

  words.map(word => word.bytes)
}

// Whether the statements spell out exactly the written lines that have any words.
spec fn are_read_from(lines: [Line], written: [Str]) -> Bool {
  opaque
  lines.map(line => spelling(line.statement))
    == written.map(line => words_in(line.bytes)).filter(words => words.size > 0)
}

// The names of the junctions and pipes. They're the network's first places, in this order.
spec fn place_names(lines: [Line]) -> List<Text> { lines.flat_map(line => places_in(line)) }

spec fn places_in(line: Line) -> List<Text> {
  match line.statement {
    :junctions(names) => names.map(name => name)
    :pipe(name, _, _) => [name]
    :valve(_, _, _, _) | :source(_, _) | :customer(_, _, _, _) => []
  }
}

spec fn is_named(names: [Text], place: Int, name: Str) -> Bool {
  0 <= place < names.size and names[place] == name
}

spec fn are_distinct(names: [Text]) -> Bool {
  every a in 0..names.size {
    every b in 0..a { names[a] != names[b] }
  }
}

// Whether there's a source for each line that declares one, in order, just as the line gives it.
// The next two say the same of customers and valves.
spec fn has_sources(sources: [Source], lines: [Line], names: [Text]) -> Bool {
  declared = lines.filter(line => line.statement is :source(_, _))
  sources.size == declared.size and every at, source in sources {
    declared[at].statement is :source(name, place)
      and source.name == name
      and is_named(names, source.place, place)
  }
}

spec fn has_customers(customers: [Customer], lines: [Line], names: [Text]) -> Bool {
  declared = lines.filter(line => line.statement is :customer(_, _, _, _))
  customers.size == declared.size and every at, customer in customers {
    declared[at].statement is :customer(name, place, is_protected, meters)
      and customer.name == name
      and is_named(names, customer.place, place)
      and customer.is_protected == is_protected
      and is_meter_count(customer.meters, meters)
  }
}

spec fn is_meter_count(count: Int, written: Str?) -> Bool {
  digits = written else return count == 1
  digits.parse_digits(10) is some(number) and number == count
}

spec fn has_valves(links: [Link], lines: [Line]) -> Bool {
  declared = valve_lines(lines)
  links.size >= declared.size and every at, link in links {
    if at < declared.size {
      declared[at].statement is :valve(name, pipe, junction, is_stuck)
        and link.valve is some(valve)
        and valve.name == name
        and valve.pipe == pipe
        and valve.junction == junction
        and valve.is_stuck == is_stuck
    } else {
      link.valve is none
    }
  }
}

spec fn valve_lines(lines: [Line]) -> List<Line> {
  lines.filter(line => line.statement is :valve(_, _, _, _))
}

spec fn has_every_pipe(pipes: Map<Text, Size>, lines: [Line]) -> Bool {
  every line in lines {
    if line.statement is :pipe(name, _, _) { pipes.has(name) }
  }
}

spec fn finds_places(places: Map<Text, Size>, names: [Text]) -> Bool {
  every name, place in places { is_named(names, place, name) }
}

// Whether some line gives this pipe an end at this junction.
spec fn is_end(lines: [Line], pipe: Str, junction: Str) -> Bool {
  any line in lines {
    line.statement is :pipe(name, from, to)
      and name == pipe
      and (from == junction or to == junction)
  }
}

// Whether a place is a pipe, or a junction where one ends.
spec fn is_piped(lines: [Line], place: Str) -> Bool {
  any line in lines {
    line.statement is :pipe(name, from, to) and (place == name or place == from or place == to)
  }
}

spec fn has_no_idle_source(lines: [Line]) -> Bool {
  every line in lines {
    if line.statement is :source(_, place) { is_piped(lines, place) }
  }
}

spec fn names_every_end(names: [Text], lines: [Line]) -> Bool {
  every line in lines {
    if line.statement is :pipe(_, from, to) { names.has(from) and names.has(to) }
  }
}

spec fn has_valve_at(link: Link, pipe: Str, junction: Str) -> Bool {
  link.valve is some(valve) and valve.pipe == pipe and valve.junction == junction
}

spec fn is_shut(links: [Link], closure: [Bool], pipe: Str, junction: Str) -> Bool {
  any at, link in links {
    closure.get(at) == true and has_valve_at(link, pipe, junction)
  }
}

// Whether each pipe has gas just when the junction at its end has, unless a valve there is closed.
spec fn obeys_pipes(
  has_gas: [Bool],
  lines: [Line],
  names: [Text],
  links: [Link],
  closure: [Bool],
) -> Bool {
  has_gas.size == names.size and every pipe in 0..names.size {
    every junction in 0..names.size {
      if is_end(lines, names[pipe], names[junction])
          and not is_shut(links, closure, names[pipe], names[junction]) {
        has_gas[pipe] == has_gas[junction]
      }
    }
  }
}

// A flag for each named place, which is set if it has gas.
spec data Gas { flags: List<Bool> }

// Whether the description's pipes would take gas from any of `starts` to a place.
spec fn pipes_lead_to(
  lines: [Line],
  names: [Text],
  links: [Link],
  closure: [Bool],
  starts: [Int],
  place: Int,
) -> Bool {
  every gas: Gas {
    if obeys_pipes(gas.flags, lines, names, links, closure)
        and starts.all(start => gas.flags.get(start) == true) {
      gas.flags.get(place) == true
    }
  }
}

spec fn closes_only_valves(links: [Link], closure: [Bool]) -> Bool {
  every at, link in links {
    if closure.get(at) == true { link.valve is not none }
  }
}

// Whether the links have just the paths that the description has, whichever valves are closed.
spec fn has_same_paths(links: [Link], lines: [Line], names: [Text]) -> Bool {
  opaque
  every closure: List<Bool> {
    every starts: List<Int> {
      if closes_only_valves(links, closure) and starts.all(start => 0 <= start < names.size) {
        has_same_paths_from(links, lines, names, closure, starts)
      }
    }
  }
}

spec fn has_same_paths_from(
  links: [Link],
  lines: [Line],
  names: [Text],
  closure: [Bool],
  starts: [Int],
) -> Bool {
  opaque
  every place in 0..names.size {
    supply.has_path(links, closure, starts, place)
      == pipes_lead_to(lines, names, links, closure, starts, place)
  }
}

spec fn is_described_by(network: Network, lines: [Line]) -> Bool {
  names = place_names(lines)
  are_distinct(names)
    and names.size <= network.place_count
    and has_every_pipe(network.pipes, lines)
    and finds_places(network.pipes, names)
    and has_sources(network.sources, lines, names)
    and has_customers(network.customers, lines, names)
    and has_valves(network.links, lines)
    and names_every_end(names, lines)
    and has_same_paths(network.links, lines, names)
}
