// Reads the planner's description of a network, whose layout README.md gives.
import ./network { Customer, Link, Meters, Network, Source, Valve, max_meters }
import ./supply

part meaning, proofs/layout

pub type LayoutError = bad_line(number: Int, message: Text) | no_source | not_utf8

type Statement =
  | junctions(names: List<Str>)
  | pipe(name: Str, from: Str, to: Str)
  | valve(name: Str, pipe: Str, junction: Str, is_stuck: Bool)
  | source(name: Str, place: Str)
  | customer(name: Str, place: Str, is_protected: Bool, meters: Str?)

data Line { number: Int, statement: Statement }

pub fn parse(bytes: [u8]) -> Network {
  claim if succeeds { bytes.last() == '\n' }
  claim if succeeds { is_described_by(result, parse_lines(bytes)) }
  claim if succeeds { has_no_idle_source(parse_lines(bytes)) }

  lines = parse_lines(bytes)

  // A line may use a name that a later line declares, so this takes four passes: for the names, the
  // pipes, what's attached to them, and whether the sources feed anything. A mistake that an
  // earlier pass finds is the one reported, wherever its line is.
  var builder = Builder {}
  for at, line in lines {
    invariant builder.has_places() and builder.names == place_names(lines[..at])
    invariant builder.sources.is_empty()
      and builder.customers.is_empty()
      and builder.links.is_empty()
      and builder.piped.is_empty()

    builder.declare(line)
  }

  for at, line in lines {
    invariant has_every_pipe(builder.pipes, lines[..at])
    invariant names_every_end(builder.names, lines[..at])
    invariant has_ends(builder.ends, lines[..at], builder.names)
    invariant every end, near in builder.ends { near == end.0 }
    invariant builder.has_piped(lines[..at])

    builder.lay_pipe(line)
  }

  for at, line in lines {
    invariant has_sources(builder.sources, lines[..at], builder.names)
    invariant has_customers(builder.customers, lines[..at], builder.names)
    invariant has_valves(builder.links, lines[..at])
      and builder.links.size == valve_lines(lines[..at]).size
    invariant builder.place_count == builder.names.size + builder.links.size
    invariant has_ends(builder.ends, lines, builder.names) and builder.has_chains(lines)
    invariant builder.finds_sources(lines[..at])

    builder.attach(line)
  }

  builder.check_sources(lines)
  spec (fitted, ends) = (builder.links, builder.ends)
  network = builder.finish()
  proof joints_end_chains(network.links, fitted, ends, lines, place_names(lines))
  proof chains_follow_pipes(network.links, lines, place_names(lines), valve_lines(lines).size)
  network
}

// Splits a description into lines, unless it may have been cut short. That's checked before
// anything else about the last line, since a cut can split a character or leave any other mistake.
// An empty description has no line to be cut, and is left to fail for having no source.
fn written_lines(bytes: [u8]) -> List<Str> {
  claim if succeeds {
    without_mark(bytes).utf8() is some(text) and result == text.lines()
  }

  claim if succeeds { result.is_empty() or bytes.last() == '\n' }

  body = bytes.strip_prefix("\u{feff}") else bytes
  ended_size = body.find_last('\n').map(at => at + 1) else 0
  text = body[..ended_size].utf8() else fail LayoutError.not_utf8
  if ended_size < body.size {
    fail LayoutError.bad_line(
      text.count("\n") + 1,
      "this line has no ending, so the description may have been cut short. If it's whole, end this line",
    )
  }

  text.lines()
}

fn parse_lines(bytes: [u8]) -> List<Line> {
  // No line is skipped unless it's blank or a comment, and no word is dropped or changed.
  claim if succeeds {
    without_mark(bytes).utf8() is some(text) and are_read_from(result, text.lines())
  }

  claim if succeeds { result.is_empty() or bytes.last() == '\n' }

  written = written_lines(bytes)
  var lines = List<Line>()
  for index, line in written {
    invariant are_read_from(lines, written[..index])

    number = index + 1

    // These could hide a line inside a comment, or garble the plan on a terminal.
    if line.chars.any(char => char != '\t' and char.is_unsafe_to_print()) {
      fail LayoutError.bad_line(number, "there's a control character in this line")
    }

    words = uncommented_words(line, number)
    if words.is_empty() { continue }

    statement = parse_statement(words)
      else fail LayoutError.bad_line(number, "expected {layout_of(words[0])}")
    lines.push(Line { number, statement })
  }

  lines
}

fn uncommented_words(line: Str, number: Int) -> List<Str> {
  claim if succeeds { result.map(word => word.bytes) == words_in(line.bytes) }
  claim fails == words_in(line.bytes).any(word => word.starts_with("#"))

  var words = line.words().list()
  mark = words.find_where(word => word.starts_with("#")) else return words

  // This may be a tag number, with `stuck` or `protected` still to come.
  if mark > 0 and words[mark] != "#" {
    fail LayoutError.bad_line(
      number,
      "\"{words[mark]}\" begins with #, but after a declaration only a # by itself starts a comment",
    )
  }

  words.truncate(mark)
  words
}

fn parse_statement(words: [Str]) -> Statement? {
  claim if result is some(statement) { spelling(statement) == words.map(word => word.bytes) }

  match words {
    ["junction", _, ..] => :junctions(copy words[1..])
    ["pipe", name, from, to] => :pipe(name, from, to)
    ["valve", name, pipe, junction] => :valve(name, pipe, junction, false)
    ["valve", name, pipe, junction, "stuck"] => :valve(name, pipe, junction, true)
    ["source", name, place] => :source(name, place)
    ["customer", name, place] => :customer(name, place, false, none)
    ["customer", name, place, "protected"] => :customer(name, place, true, none)
    ["customer", name, place, "meters", digits] => :customer(name, place, false, digits)
    ["customer", name, place, "protected", "meters", digits] => :customer(name, place, true, digits)
    else => none
  }
}

table layout_of(keyword: Str) -> Str {
  "junction" => "junction NAME..."
  "pipe"     => "pipe NAME JUNCTION JUNCTION"
  "valve"    => "valve NAME PIPE JUNCTION [stuck]"
  "source"   => "source NAME PLACE"
  "customer" => "customer NAME PLACE [protected] [meters N]"
  else       => "junction, pipe, valve, source or customer"
}

// Names have to be unique within each of these groups.
table Group | noun: Str {
  place     | "pipe or junction"
  valve     | "valve"
  source    | "source"
  customer  | "customer"
}

type Builder {
  declared_at: Map<(Group, Text), Int> = Map(),
  place_count: Size = 0,
  names: ProofOnly<List<Text>> = proof_only([]),  // Those of the first places.
  junctions: Map<Text, Size> = Map(),
  pipes: Map<Text, Size> = Map(),

  // For each pipe's place and the junction at one of its ends, the place that's nearest to that
  // junction. It's the pipe itself until a valve is fitted there.
  ends: Map<(Size, Size), Size> = Map(),
  piped: Set<Size> = Set(),  // The pipes, and the junctions where they end.
  links: List<Link> = [],
  sources: List<Source> = [],
  customers: List<Customer> = [],
}

fn Builder.declare(edit self, line: Line) {
  proved require @has_places()
  claim if succeeds { @has_places() and @names == (old @names) + places_in(line) }

  match line.statement {
    :junctions(names) => for name in names { @junctions[name] = @named_place(name, line) }
    :pipe(name, _, _) => @pipes[name] = @named_place(name, line)
    :valve(name, _, _, _) => @reserve_name(:valve, name, line)
    :source(name, _) => @reserve_name(:source, name, line)
    :customer(name, _, _, _) => @reserve_name(:customer, name, line)
  }
}

fn Builder.lay_pipe(edit self, line: Line) {
  :pipe(name, from, to) = line.statement else return
  if from == to {
    fail line.error("{name} has both ends at {from}: split it at another junction")
  }

  pipe = @pipe(name, line)
  (start, end) = (@junction(from, line), @junction(to, line))
  for junction in [start, end] { @ends[(pipe, junction)] = pipe }
  @piped.extend([pipe, start, end])
}

fn Builder.attach(edit self, line: Line) {
  match line.statement {
    :junctions(_) | :pipe(_, _, _) => {}
    :valve(name, pipe, junction, is_stuck) =>
      @fit_valve(Valve { name, pipe, junction, is_stuck }, line)
    :source(name, place) => @sources.push(Source { name, place: @place(place, line) })
    :customer(name, place, is_protected, meters) => @customers.push(Customer {
      name,
      place: @place(place, line),
      is_protected,
      meters: parse_meters(meters, line),
    })
  }
}

fn parse_meters(written: Str?, line: Line) -> Meters {
  claim if succeeds { is_meter_count(result, written) }

  digits = written else return 1
  if digits.parse_digits(10) is some(number) and Meters.of(number) is some(meters) { return meters }
  fail line.error("expected a number of meters from 1 to {max_meters}, in digits")
}

// Each valve gets a short stub of pipe behind it, so that valves at the same end are in series.
fn Builder.fit_valve(edit self, take valve: Valve, line: Line) {
  end = (@pipe(valve.pipe, line), @junction(valve.junction, line))
  from = @ends.get(end) else fail line.error("{valve.pipe} has no end at {valve.junction}")
  stub = @new_place()
  @links.push(Link { from, to: stub, valve })
  @ends[end] = stub
}

// With no source, any damage would look as if it were shut off already. A source that feeds nothing
// means that its pipe was left out, so a plan could leave it open.
fn Builder.check_sources(self, lines: [Line]) {
  proved require finds_places(@junctions, @names), finds_places(@pipes, @names)
  proved require @has_piped(lines), @finds_sources(lines)
  claim succeeds == (not @sources.is_empty() and has_no_idle_source(lines))

  if @sources.is_empty() { fail LayoutError.no_source }
  for line in lines {
    if line.statement is :source(name, place) and not @piped.has(@place(place, line)) {
      fail line.error("source {name} feeds nothing, since no pipe ends at {place}")
    }
  }
}

fn Builder.finish(take self) -> Network {
  Builder { place_count, ends, links, sources, customers, pipes, .. } = take self
  joints = ends.map(((_, junction), from) => Link { from, to: junction, valve: none })

  // allow(slow-guard): the places are checked once, for the whole network.
  Network { place_count, links: links + joints, sources, customers, pipes }
}

fn Builder.reserve_name(edit self, group: Group, name: Str, line: Line) {
  key: (Group, Text) = (group, name)
  if @declared_at.get(key) is some(earlier) {
    fail line.error("line {earlier} already has a {group.noun} named {name}")
  }

  @declared_at[key] = line.number
}

fn Builder.named_place(edit self, name: Str, line: Line) -> Size {
  @reserve_name(:place, name, line)
  @names = proof_only(@names + [name])
  @new_place()
}

fn Builder.new_place(edit self) -> Size {
  @place_count += 1
  @place_count - 1
}

fn Builder.junction(self, name: Str, line: Line) -> Size {
  @junctions.get(name) else fail line.error("there's no junction named {name}")
}

fn Builder.pipe(self, name: Str, line: Line) -> Size {
  @pipes.get(name) else fail line.error("there's no pipe named {name}")
}

fn Builder.place(self, name: Str, line: Line) -> Size {
  @pipes.get(name)
    else @junctions.get(name)
    else fail line.error("there's no pipe or junction named {name}")
}

fn Line.error(self, take message: Text) -> LayoutError { :bad_line(@number, message) }
