// What a description means, which the claims in layout.stet hold the network to.
part of layout

// A line's words, up to any comment.
spec fn words_in(line: [u8]) -> List<[u8]> {
  words = line.word_list()
  words[..words.find_where(word => word.starts_with("#")) else words.size]
}

// The words that a statement is written with.
spec fn spelling(statement: Statement) -> List<[u8]> {
  words: List<Str> = match statement {
    :junctions(names) => ["junction"] + names
    :pipe(name, from, to) => ["pipe", name, from, to]
    :valve(name, pipe, junction, false) => ["valve", name, pipe, junction]
    :valve(name, pipe, junction, true) => ["valve", name, pipe, junction, "stuck"]
    :source(name, place) => ["source", name, place]
    :customer(name, place, false) => ["customer", name, place]
    :customer(name, place, true) => ["customer", name, place, "protected"]
  }

  words.map(word => word.bytes)
}

// Whether the statements spell out exactly the written lines that have any words.
spec fn are_read_from(lines: [Line], written: [Str]) -> Bool {
  lines.map(line => spelling(line.statement))
    == written.map(line => words_in(line.bytes)).filter(words => words.size > 0)
}

// The names of the junctions and pipes. They're the network's first places, in this order.
spec fn place_names(lines: [Line]) -> List<Text> { lines.flat_map(line => places_in(line)) }

spec fn places_in(line: Line) -> List<Text> {
  match line.statement {
    :junctions(names) => names.map(name => name)
    :pipe(name, _, _) => [name]
    :valve(_, _, _, _) | :source(_, _) | :customer(_, _, _) => []
  }
}

spec fn is_named(names: [Text], place: Int, name: Str) -> Bool {
  0 <= place < names.size and names[place] == name
}

spec fn are_distinct(names: [Text]) -> Bool {
  every a in 0..names.size {
    every b in 0..a { names[a] != names[b] }
  }
}

// Whether there's a source for each line that declares one, in order, just as the line gives it.
// The next two say the same of customers and valves.
spec fn has_sources(sources: [Source], lines: [Line], names: [Text]) -> Bool {
  declared = lines.filter(line => line.statement is :source(_, _))
  sources.size == declared.size and every at, source in sources {
    declared[at].statement is :source(name, place)
      and source.name == name
      and is_named(names, source.place, place)
  }
}

spec fn has_customers(customers: [Customer], lines: [Line], names: [Text]) -> Bool {
  declared = lines.filter(line => line.statement is :customer(_, _, _))
  customers.size == declared.size and every at, customer in customers {
    declared[at].statement is :customer(name, place, is_protected)
      and customer.name == name
      and is_named(names, customer.place, place)
      and customer.is_protected == is_protected
  }
}

spec fn has_valves(links: [Link], lines: [Line]) -> Bool {
  declared = valve_lines(lines)
  links.size >= declared.size and every at, link in links {
    if at < declared.size {
      declared[at].statement is :valve(name, pipe, junction, is_stuck)
        and link.valve is some(valve)
        and valve.name == name
        and valve.pipe == pipe
        and valve.junction == junction
        and valve.is_stuck == is_stuck
    } else {
      link.valve is none
    }
  }
}

spec fn valve_lines(lines: [Line]) -> List<Line> {
  lines.filter(line => line.statement is :valve(_, _, _, _))
}

spec fn has_every_pipe(pipes: Map<Text, Size>, lines: [Line]) -> Bool {
  every line in lines {
    if line.statement is :pipe(name, _, _) { pipes.has(name) }
  }
}

spec fn finds_places(places: Map<Text, Size>, names: [Text]) -> Bool {
  every name, place in places { is_named(names, place, name) }
}

spec fn is_described_by(network: Network, lines: [Line]) -> Bool {
  names = place_names(lines)
  are_distinct(names)
    and names.size <= network.place_count
    and has_every_pipe(network.pipes, lines)
    and finds_places(network.pipes, names)
    and has_sources(network.sources, lines, names)
    and has_customers(network.customers, lines, names)
    and has_valves(network.links, lines)
}
