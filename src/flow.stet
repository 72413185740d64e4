// Finds a maximum flow through edges that can each carry one unit, in either direction.
//
// This is where the search spends most of its time. The library's maximum flow takes a pass over
// the network for each length of route, and each is several times slower if the description's lines
// are out of order. This takes routes of any length in one pass, so it needs far fewer.
import graph { Network }

// For each edge, the node that it carries a unit into, or none if it's idle.
pub fn maximum(network: Network, source: Size, sink: Size) -> List<Size?> {
  var feeds = List<Size?>.filled(network.edge_count, none)
  loop {
    distances = distances_from(network, source, sink, feeds)
    if distances[sink] is none { return feeds }
    add_routes(network, source, sink, distances, edit feeds)
  }
}

// For each node, the fewest edges along which one more unit could get there from the source.
fn distances_from(network: Network, source: Size, sink: Size, feeds: [Size?]) -> List<Size?> {
  var distances = List<Size?>.filled(network.graph.node_count, none)
  var pending = Deque<(Size, Size)>()
  distances[source] = 0
  pending.push_back((source, 0))
  while pending.pop_front() is some((node, distance)) {
    edges = network.out_edges(node)
    for nth, next in network.successors(node) {
      if distances[next] is not none or feeds[edges[nth]] == Size(next) { continue }
      distances[next] = distance + 1
      if next != sink { pending.push_back((next, distance + 1)) }
    }
  }

  distances
}

// Walks back from the sink again and again, and adds a unit along each walk that finds the source.
// Each node's edges are tried at most once in all, starting with those that lead nearer the source.
fn add_routes(
  network: Network,
  source: Size,
  sink: Size,
  distances: [Size?],
  edit feeds: List<Size?>,
) {
  var turns = List.filled(distances.size, 0), walk = List<(Size, Size)>(), node = sink
  loop {
    if node == source {
      walk.clear()
      node = sink
    }

    // A node has two turns for each of its edges: one in case it leads nearer, and one if not.
    edges = network.out_edges(node)
    if turns[node] == 2 * edges.size {
      (previous, edge) = walk.pop() else return
      send_into(node, edit feeds[edge])
      node = previous
      continue
    }

    wants_nearer = turns[node] < edges.size
    nth = if wants_nearer { turns[node] } else { turns[node] - edges.size }
    turns[node] += 1
    (next, edge) = (Size(network.successors(node)[nth]), Size(edges[nth]))
    (some(from), some(to)) = (distances[next], distances[node]) else continue
    if (from < to) == wants_nearer and next != sink and feeds[edge] != node {
      send_into(node, edit feeds[edge])
      walk.push((node, edge))
      node = next
    }
  }
}

// Sends a unit along an edge, which cancels any that's going the other way.
fn send_into(node: Size, edit feed: Size?) {
  feed = if feed is none { node } else { none }
}
