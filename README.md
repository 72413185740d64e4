# shutoff

When a gas main is damaged, a utility planner needs to know which valves to close. This command reads a
description of the network, and picks the fewest valves that keep all gas from the damaged pipe. It never
relies on a valve that's stuck open, and it never cuts off a protected customer, such as a hospital. It
prints the valves and everyone who loses service, or else says why no such plan exists. Gas can go either
way through a pipe, and pressure is ignored.

It can also close more valves to cut off fewer customers, and build the plan around valves that you name.
Every plan is checked for safety before it's printed, and the last section says what's proved and what's
only tested.

## Running it
A description is a text file that lists the junctions, pipes, valves, sources and customers. This one is
examples/town.txt:

    # A ring of four streets, fed through one trunk main.
    #
    #   gate --trunk-- nw --north-- ne
    #                  |             |
    #                west          east
    #                  |             |
    #                  sw --south-- se --lane-- end
    junction gate nw ne se sw end

    pipe trunk gate nw
    pipe north nw ne
    pipe east  ne se
    pipe south se sw
    pipe west  sw nw
    pipe lane  se end

    valve V1 trunk gate
    valve V2 north nw
    valve V3 east  ne stuck
    valve V4 east  se
    valve V5 south sw
    valve V6 west  nw stuck
    valve V7 west  sw

    source city-gate gate

    customer bakery   north
    customer laundry  east
    customer school   south
    customer cottages lane
    customer hospital sw protected

Run `stet build`, which writes the program to tmp/main. Then give it a description, or `-` for standard
input, and the name of the damaged pipe:

    $ tmp/main examples/town.txt east
    Damaged pipe: east

    Close 2 valves:
      V2 (on north at nw)
      V4 (on east at se)

    2 customers lose service:
      bakery
      laundry

V1 alone would stop the gas, but would cut off the hospital. A set of valves is *acceptable* if they all
work, they keep gas from the damage, and every protected customer still has a supply. If no set is
acceptable, the program gives a *refusal*, which says what's in the way:

    $ tmp/main examples/town.txt west
    Damaged pipe: west

    No acceptable set of closures exists.

    In the way:
      protected customer hospital gets gas only through pipework that can't be closed off from the damage

    Repairing 1 stuck valve would make a shutoff possible:
      V6 (on west at nw)

None of the suggested repairs can be left out, but they needn't be the fewest: another, smaller set
might also do.

| Exit code | Meaning |
|-|-|
| 0 | It printed a best plan, in the order that you chose. |
| 1 | No acceptable set of closures exists, or none has all the valves that you named. |
| 2 | The command line or the description is wrong, or can't be read. |
| 3 | The answer couldn't be written. |
| 4 | `--time-limit` ran out. The plan is acceptable, but a better one may exist. |
| 5 | Every acceptable plan has more valves than `--max-valves`. It printed the fewest that would do. |
| 101, 102 | It crashed or couldn't write its help, or it ran out of memory. |

If the pipe's name begins with `-`, put `--` before the two operands.

## Trading valves against the outage
A plan's *outage* is the total meters of the customers who lose service. Those who never had supply
don't count.

| Option | The plan that it picks |
|-|-|
| Neither | The fewest valves, then the smallest outage. |
| `--least-outage` | The smallest outage, then the fewest valves. |
| `--max-valves N` | The same, among plans of at most N valves. Adding `--least-outage` changes nothing. |

Whenever an acceptable plan of any size has a smaller outage than the printed one, the answer says so.
Here is the example town without its hospital, and with meters for the laundry:

    $ sed '/hospital/d; /laundry/s/$/ meters 4/' examples/town.txt | tmp/main - east
    Damaged pipe: east

    Close 1 valve:
      V1 (on trunk at gate)

    4 customers lose service (7 meters):
      bakery
      laundry (4 meters)
      school
      cottages

    The smallest possible outage is 5 meters (see --least-outage).

`--time-limit` stops any of the searches, but that figure is always exact. If time runs out before a
plan within `--max-valves` is found, you get the one with the fewest valves so far, a warning that it
closes too many, and exit code 4. That doesn't happen if the default order would find a plan within your
number in a fifth of the limit.

## Naming valves to close
`--close VALVE` puts that valve in the plan, even if the damage could be closed off without it. Give it
once for each valve; naming one twice changes nothing. If the name begins with `-`, write `--close=-V1`.

    $ tmp/main examples/town.txt east --close V5
    Damaged pipe: east

    Close 2 valves:
      V2 (on north at nw)
      V5 (on south at sw)

    4 customers lose service:
      bakery
      laundry
      school
      cottages

The plan is chosen in the order that your options give, among those that include every named valve. The fewest
valves and the smallest possible outage are about those plans too. A named valve counts toward
`--max-valves`, and the customers whom it cuts off count in the outage. An unknown valve exits with 2.

Naming a valve never overrides the rules. If it's stuck, or would cost a protected customer its supply,
you get no plan, and exit code 1:

    $ tmp/main examples/town.txt east --close V1
    Damaged pipe: east

    No acceptable set of closures exists with the named valves.

    In the way:
      protected customer hospital has no supply once the named valves are closed

    No valve repair would help.

That list also has anyone whom a stuck named valve would put in the way once it was repaired and closed.
A pipe that's refused without `--close` gets the same refusal with it, whose repairs take no account of
the named valves.

## Describing a network
Each line declares one thing, in any order. A name is one word, and case matters. A line whose first word
begins with `#` is a comment. After a declaration, a `#` that stands alone as a word starts one.

| Line | Meaning |
|-|-|
| `junction NAME...` | Points where pipes meet or end. Declaring them keeps a typo from hiding a route. |
| `pipe NAME JUNCTION JUNCTION` | A pipe between two different junctions. |
| `valve NAME PIPE JUNCTION [stuck]` | A valve on that pipe, at its end by that junction. A `stuck` one can't be closed. |
| `source NAME PLACE` | A supply of gas, at a junction or on a pipe. There has to be at least one. |
| `customer NAME PLACE [protected] [meters N]` | A customer, at a junction or on a pipe. A `protected` one must keep its supply. It has N meters, from 1 to 1000000, or 1 if that's left out. |

The damage, and any source or customer on a pipe, lie between the valves at that pipe's two ends. For
a valve partway along a pipe, split the pipe there with a junction.

Three slips could give an unsafe plan, so the program rejects them with exit code 2 and the line to mend:
- **After a declaration, any other word that begins with `#`,** as in `valve V3 east ne #2 stuck`. A
  comment may contain `#2`, and `V#2` is a name. But all of `# 2 stuck` is a comment.
- **A last line with no line ending,** whatever it holds, and from standard input too. The description
  may have been cut short, so check it, and if it's whole, end that line. One that's cut exactly between
  two lines can still be accepted.
- **A source at a junction where no pipe ends,** even if there are other sources. A source on a pipe is
  always fine, and so is a customer at such a junction. A description that lacks some other pipe can
  still be accepted, and its plan may leave that route open.

## How long it takes
Most networks take seconds at most. A grid of half a million pipes, with 8 valves around the damage, takes
about 3 seconds and 460 MB, and `--close` adds about a second and 110 MB. But the search is exact
(src/search.stet explains it), and in two cases its time can grow exponentially:
- **Many valves surround the damage, and a much smaller cut would strand a protected customer.** That's
  worst when the sources and protected customers are all far from the network's edges. Named valves can
  create such a cut, and `--least-outage` treats every customer who can keep their gas as protected.
  Shuffling a description's lines can about double the time. Memory can grow with the number of those
  valves times the network's size, and reached 4.7 GB with 8,000 valves.
- **`--max-valves` is too low to allow the least outage.** That's worst with several sources far apart.

`--max-valves` works in three stages. It first looks for the least outage, and is done if that fits your
number. Otherwise it finds the fewest valves, which takes as long as a run with no options, and then spends
any spare valves on a smaller outage.

When you can't wait, add `--time-limit 30s` to get the best plan found by then. If the first stage of
`--max-valves` is still going after three fifths of the limit, it pauses to find the fewest valves, as a
plan to fall back on. Where that's slow too, the pause takes the rest of the time. The limit doesn't stop
a refusal, which usually takes little longer than reading the network.

These are the worst times known, taken with up to four runs at once on four cores.

| Network | Valves around the damage | Options | Time |
|-|-|-|-|
| A grid of half a million pipes, where a smaller cut would strand a protected customer | 16 | None | 36 s |
| 14,850 pipes with T-junctions, and a source and a protected customer far from any edge | 23 | None | 227 s |
| 5,310 pipes with T-junctions, and a source and a protected customer far from any edge | 29 | None | Unfinished after 400 s |
| A grid of 19,800 pipes, with one customer far from the source | 64 | `--least-outage` | Unfinished after 60 s |
| A grid of 612 pipes, with a source at each corner | 25 | `--max-valves 20` | 29 s |
| A grid of 612 pipes, with a source at each corner | 25 | `--max-valves 23` | 148 s |
| 85 pipes, where any 14 of 28 customers can be spared | 56 | `--max-valves 42` | Unfinished after 400 s |
| A grid of 19,800 pipes, with a hospital near the source and a farm far from it | 64 | `--max-valves 40` | 50 s |
| A grid of 19,800 pipes, with a hospital near the source and a farm far from it | 64 | `--max-valves 60` | Unfinished after 120 s |
| A grid of 19,800 pipes, with a hospital far from the source | 28 | `--max-valves 1` | 9 s |
| A street whose refusal lists 4,000 repairs, each only to clear a protected customer's route | 4,000 stuck | None | 14 s |

## What's proved and what's tested
A rule that's *proved* holds in every run that ends with an answer, provided that Stet's own libraries do
what they claim. One that's only *tested* has been tried on examples and on random networks. To check the
proofs, run `stet prove`, and to run the tests, `stet test --scripts`.

**Reading** is done by src/layout.stet, in the terms of src/meaning.stet. If a description is accepted:
- **Proved.** Its last line has a line ending.
- **Proved.** Each source is on a pipe, or at a junction where one ends.
- **Proved.** Every line but blanks and comments was understood, with no word dropped or changed. After a
  declaration, only a `#` by itself started a comment.
- **Proved.** The network has just the sources, customers and valves that were declared, in order, each
  in its place, and `stuck` or `protected` just where its line says so. Each customer has the meters
  that its line gives.
- **Proved.** Whichever valves are closed, gas can get between two junctions or pipes of the network
  just when the described pipes would let it. No pipe is lost, and none is added.

**A plan** comes from `decide` in src/shutoff.stet, in any of the three orders. Here it's only acceptable if
it includes every named valve:
- **Checked on every run, by a check that's proved exact.** It leaves no open path from any source to
  the damage, closes only working valves, includes every named valve, and leaves every protected customer
  connected to a source. If the search ever proposed anything else, the program would crash and print no
  plan.
- **Proved, with checks on every run.** Unless the answer says that time ran out, the plan is within
  `--max-valves`, and no acceptable plan within it is better in the chosen order, by valves or by outage.
  The search is proved, but it finds flows and routes with code that isn't. It checks that code's answers,
  and its own count of the plan's outage, and would crash if a check failed.
- **Proved, with the same checks.** It says that the valves are too few only when they are. Some
  acceptable plan has the fewest that it gives, and none has fewer.
- **Proved.** The valves that it lists are exactly those that were checked as closed.
- **Proved.** Its list of customers who lose service has exactly those who had a path to a source before
  the closures and have none after.
- **Proved.** Some acceptable plan has the smallest possible outage that it gives, and none has a
  smaller one, even if time ran out.

**A refusal of the pipe** comes from `decide` too:
- **Proved.** Whichever valves are named, the pipe is refused just when no acceptable set would exist
  with none named.
- **Proved.** It names exactly who is *in the way*: each source or protected customer that no choice of
  working valves leaves both with gas and closed off from the damage. There's always at least one, and
  each has its true cause.
- **Proved.** The repairs are of stuck valves, clear all that any repairs could, and clear less if any
  one is left out. Those who are still in the way are exactly those who would be with every valve
  working. If nobody is left, the repairs make a shutoff possible, and otherwise they don't. It lists
  repairs whenever some would help, and only then.

**A refusal of the named valves** also comes from `decide`, in the terms of src/naming.stet:
- **Proved.** It's given only when the pipe can be shut off, but no acceptable plan includes them all.
- **Proved.** It lists exactly the named valves that are stuck, and the sources and protected customers
  that would be in the way with all the named valves closed. That list is never empty.
- **Proved.** If it lists nobody as still in the way, its repairs allow a plan with the named valves, and
  otherwise they don't.

**Printing** is done by src/main.stet and src/report.stet:
- **Proved.** The answer is about the text that was read and just the pipe and valves that were named,
  and is all that goes to standard output. Once it's written, the exit code is 0, 1, 4 or 5 as in the
  table above. If the description is rejected, the pipe or a named valve is unknown, or the answer can't
  be written, the code is 2 or 3.
- **Proved.** A printed plan begins with a line for each of its valves, and then one for each customer
  who loses service. After its lists, it gives the smallest possible outage just if that's smaller than
  its own, says so just if it has too many valves, and then says so just if the search was stopped.
- **Proved.** The answer that the valves are too few gives your number and the fewest.
- **Proved.** A printed refusal says that it's one, and has a line for everyone in the way. If there
  are repairs, it ends with a line for each, and then one for everyone who would still be in the way.

**The rest is only tested:**
- The search ends and doesn't crash, so a plan is found whenever one exists. Only `--time-limit` stops
  it, and it then settles for a plan as described above, including the fallback for `--max-valves`. The
  tests compare plans with trying every possibility, in each order, on thousands of small networks.
- A refusal of the named valves gives each customer's true cause, and says rightly who is still in the way
  after the repairs. Its repairs clear all that any could, with none to spare, and "No valve repair would
  help" is true when it's said.
- A few large networks are answered in good time, and shuffling the lines of a few random towns doesn't
  double the search's steps.
- The options ask for the right order, and the number after `--max-valves` is read correctly.
- A good description is accepted. One is rejected if it has no source, has a name that begins with `#`,
  puts a valve where its pipe doesn't end, or gives one name to two valves, two sources or two customers.
- The damage has to be a pipe and not a junction, and each error says what's wrong.
- The words are right for each cause, for what the repairs would achieve, for an empty list, for the meters
  in the list of losses and its heading, and for the customers who had no supply. A test reads the printed
  plans and refusals for random towns, and compares them with trying every possibility.
- The program opens the right file, exits with 2 for a wrong command line, and gives each failure the
  right one of codes 2 and 3.
