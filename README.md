# shutoff

Picks the fewest valves to close around a damaged gas main, allowing for valves that are stuck open
and customers who must keep their supply.

## Running it
`stet build` writes the program to tmp/main. Give it a network's description, or `-` for standard
input, and the name of the damaged pipe:

    $ tmp/main examples/town.txt east
    Damaged pipe: east

    Close 2 valves:
      V2 (on north at nw)
      V4 (on east at se)

    2 customers lose service:
      bakery
      laundry

V1 alone would stop the gas, but would cut off the hospital. Among equally small sets of valves, it
picks one that cuts off the fewest customers. If no set is acceptable, it says what's in the way:

    $ tmp/main examples/town.txt west
    Damaged pipe: west

    No acceptable set of closures exists.

    In the way:
      protected customer hospital gets gas only through pipework that can't be closed off from the damage

    Repairing 1 stuck valve would make a shutoff possible:
      V6 (on west at nw)

| Exit code | Meaning |
|-|-|
| 0 | It printed a plan with the fewest valves. |
| 1 | No acceptable set of closures exists. |
| 2 | The command line or the description is wrong, or can't be read. |
| 3 | The output couldn't be written. |
| 4 | `--time-limit` ran out. The plan is acceptable, but a better one may exist. |

## Describing a network
Each line declares one thing, in any order. A name is one word, and case matters. A word that begins
with `#` starts a comment.

| Line | Meaning |
|-|-|
| `junction NAME...` | Points where pipes meet or end. Declaring them keeps a typo from hiding a route. |
| `pipe NAME JUNCTION JUNCTION` | A pipe between two different junctions. |
| `valve NAME PIPE JUNCTION [stuck]` | A valve on that pipe, at its end by that junction. A `stuck` one can't be closed. |
| `source NAME PLACE` | A supply of gas, at a junction or on a pipe. There has to be at least one. |
| `customer NAME PLACE [protected]` | A customer, at a junction or on a pipe. A `protected` one must keep its supply. |

The damage, and any source or customer on a pipe, lie between the valves at that pipe's two ends. For
a valve partway along a pipe, split the pipe there with a junction.

## How long it takes
The search is exact: a branch and bound over minimum cuts, which src/search.stet explains. A grid of
half a million pipes, with 8 valves around the damage, takes about 3 seconds and 430 MB.

Protected customers make the problem hard, though. The time can grow exponentially when dozens of
valves surround the damage and a much smaller cut would strand a protected customer. On a grid of
20,000 pipes, such a case took 1 second with 16 valves and 12 seconds with 28. When you can't wait,
add `--time-limit 30s` to get the best plan found by then.

## What's proved and what's tested
These hold for the network as it was read:
- **Checked on every run, by a check that's proved exact.** A plan leaves no open path from any source
  to the damage, closes only working valves, and leaves every protected customer connected to a
  source. If the search ever proposed anything else, the program would crash and print no plan.
- **Proved.** A plan's list of customers who lose service has exactly those who had a path to a source
  before the closures and have none after.
- **Proved.** It says that no acceptable set exists only when there is none, and then it names at least
  one source or customer.

These are only tested:
- That a plan is found whenever one exists, has the fewest valves, and then cuts off the fewest
  customers. That's compared with trying every possibility, on thousands of small networks.
- That the right sources and customers are named in a refusal, and that the repairs are enough and
  each is needed.
- Reading the description, and printing the answer.
