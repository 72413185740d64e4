// Turns a test's description into what the program works on. This calls the program, so it's kept
// apart from the model.
import ./layout
import ./network { Network }

// A test's description needn't end its last line.
pub fn read_network(description: Str) -> Network { layout.parse("{description}\n") }

// The network, and the place of its damaged pipe. In the model's towns, that's always p0.
pub fn read_damaged(description: Str, pipe: Str = "p0") -> (Network, Size) {
  network = read_network(description)
  damage = network.pipes.get(pipe) else panic("the description has the damaged pipe")
  (network, damage)
}
