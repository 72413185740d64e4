// A gas network as a graph. Its places are the junctions and the pipes, numbered from 0, and a link
// joins the end of a pipe to a junction. Gas crosses a link in either direction.

pub data Valve { name: Text, pipe: Text, junction: Text, is_stuck: Bool }
pub data Link { from: Size, to: Size, valve: Valve? }
pub data Source { name: Text, place: Size }
pub data Customer { name: Text, place: Size, is_protected: Bool }

pub data Network {
  place_count: Size,
  links: List<Link>,
  sources: List<Source>,
  customers: List<Customer>,
  pipes: Map<Text, Size>,  // Each pipe's place, by its name.
}
  where links.all(link => link.from < place_count and link.to < place_count),
    sources.all(source => source.place < place_count),
    customers.all(customer => customer.place < place_count)
