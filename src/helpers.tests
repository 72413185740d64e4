// Turns a test's description into what the program works on. This calls the program, so it's kept
// apart from the model.
import ./layout
import ./network { Network }

// The network, and the place of its damaged pipe. In the model's towns, that's always p0.
pub fn read_damaged(description: Str, pipe: Str = "p0") -> (Network, Size) {
  network = layout.parse(description)
  damage = network.pipes.get(pipe) else panic("the description has the damaged pipe")
  (network, damage)
}
