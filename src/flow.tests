import random

test "carries as much as the library's maximum flow, and none is lost on the way" {
  for seed in 0..3000 {
    var rng = random.new(u64(seed))
    size = rng.between(2, 30)
    edges = List.filled_by(rng.below(4 * size), _ => (rng.below(size), rng.below(size)))
    network = Network.undirected(size, edges) else panic("the edges join known nodes")

    var surplus = List.filled(size, 0)
    for at, feed in maximum(network, 0, 1) {
      node = feed else continue
      (a, b) = edges[at]
      expect node == a or node == b
      surplus[node] += 1
      surplus[a + b - node] -= 1
    }

    expect surplus[1] == network.max_flow(0, 1, List.filled(edges.size, u32(1))).total
    expect surplus[2..].all(amount => amount == 0)
  }
}
