# shutoff

Picks the fewest valves to close around a damaged gas main.

## Describing a network
Each line declares one thing, in any order. A name is one word, and case matters. A word that begins
with `#` starts a comment.

| Line | Meaning |
|-|-|
| `junction NAME...` | Points where pipes meet or end. Declaring them keeps a typo from hiding a route. |
| `pipe NAME JUNCTION JUNCTION` | A pipe between two different junctions. |
| `valve NAME PIPE JUNCTION [stuck]` | A valve on that pipe, at its end by that junction. A `stuck` one can't be closed. |
| `source NAME PLACE` | A supply of gas, at a junction or on a pipe. There has to be at least one. |
| `customer NAME PLACE [protected]` | A customer, at a junction or on a pipe. A `protected` one must keep its supply. |

The damage, and any source or customer on a pipe, lie between the valves at that pipe's two ends. For
a valve partway along a pipe, split the pipe there with a junction.
