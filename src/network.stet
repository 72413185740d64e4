// A gas network as a graph. Its places are the junctions and the pipes, numbered from 0, and a link
// joins the end of a pipe to a junction. Gas crosses a link in either direction.

pub const max_meters = 1_000_000
pub type Meters = Int where 1 <= it <= max_meters

pub data Valve { name: Text, pipe: Text, junction: Text, is_stuck: Bool }
pub data Link { from: Size, to: Size, valve: Valve? }
pub data Source { name: Text, place: Size }
pub data Customer { name: Text, place: Size, is_protected: Bool, meters: Meters }

pub data Network {
  place_count: Size,
  links: List<Link>,
  sources: List<Source>,
  customers: List<Customer>,
  pipes: Map<Text, Size>,  // Each pipe's place, by its name.
}
  where links.all(link => link.from < place_count and link.to < place_count),
    sources.all(source => source.place < place_count),
    customers.all(customer => customer.place < place_count)

pub fn total_meters(customers: [Customer]) -> Int {
  customers.sum(customer => Int(customer.meters))
}

pub fn Link.is_operable(self) -> Bool { @valve is some(valve) and not valve.is_stuck }

// A flag for each link, which is set if it has a valve that works.
pub fn Network.operable(self) -> List<Bool> { @links.map(link => link.is_operable()) }

// The closure in which nothing is closed.
pub fn Network.all_open(self) -> List<Bool> {
  claim result.size == @links.size and not result.has(true)

  List.filled(@links.size, false)
}

// Whether `valves` has the valve of each link that's flagged, in order, and no others.
pub spec fn Network.lists_flagged(self, flags: [Bool], valves: [Valve]) -> Bool {
  flagged = range_list(0, flags.size).filter(at => flags.get(at) == true)
  flags.size == @links.size
    and valves.size == flagged.size
    and every nth, at in flagged { @links[at].valve == valves[nth] }
}

// The valves on the links that are flagged.
pub fn Network.valves_in(self, flags: [Bool]) -> List<Valve> {
  require flags.size == @links.size
  claim @lists_flagged(flags, result)
  claim result.size == flags.count(is_flagged => is_flagged)

  var valves = List<Valve>()
  for at, link in @links {
    spec flagged = range_list(0, at).filter(each => flags.get(each) == true)

    invariant valves.size == flagged.size
      and valves.size == flags[..at].count(is_flagged => is_flagged)
    invariant every nth, each in flagged { @links[each].valve == valves[nth] }

    if flags[at] {
      valves.push(link.valve else panic("only a link with a valve is flagged"))
    }
  }

  valves
}
