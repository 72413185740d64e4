# shutoff

Picks the fewest valves to close around a damaged gas main, allowing for valves that are stuck open
and customers who must keep their supply. It can also close more valves to cut off fewer customers,
and build the plan around valves that you name.

## Running it
`stet build` writes the program to tmp/main. Give it a network's description, or `-` for standard
input, and the name of the damaged pipe:

    $ tmp/main examples/town.txt east
    Damaged pipe: east

    Close 2 valves:
      V2 (on north at nw)
      V4 (on east at se)

    2 customers lose service:
      bakery
      laundry

V1 alone would stop the gas, but would cut off the hospital. Among equally small sets of valves, it
picks one with the smallest outage. If no set is acceptable, it says what's in the way:

    $ tmp/main examples/town.txt west
    Damaged pipe: west

    No acceptable set of closures exists.

    In the way:
      protected customer hospital gets gas only through pipework that can't be closed off from the damage

    Repairing 1 stuck valve would make a shutoff possible:
      V6 (on west at nw)

None of the suggested repairs can be left out, but they needn't be the fewest: another, smaller set
might also do.

| Exit code | Meaning |
|-|-|
| 0 | It printed a best plan, in the order that you chose. |
| 1 | No acceptable set of closures exists, or none has all the valves that you named. |
| 2 | The command line or the description is wrong, or can't be read. |
| 3 | The answer couldn't be written. |
| 4 | `--time-limit` ran out. The plan is acceptable, but a better one may exist. |
| 5 | Every acceptable plan has more valves than `--max-valves`. It printed the fewest that would do. |
| 101, 102 | It crashed or couldn't write its help, or it ran out of memory. |

If the pipe's name begins with `-`, put `--` before the two operands.

## Trading valves against the outage
A plan's *outage* is the total meters of the customers who lose service. Those who never had supply
don't count.

| Option | The plan that it picks |
|-|-|
| Neither | The fewest valves, then the smallest outage. |
| `--least-outage` | The smallest outage, then the fewest valves. |
| `--max-valves N` | The same, among plans of at most N valves. Adding `--least-outage` changes nothing. |

Whenever an acceptable plan of any size has a smaller outage than the printed one, the answer says so.
Here is the example town without its hospital, and with meters for the laundry:

    $ sed '/hospital/d; /laundry/s/$/ meters 4/' examples/town.txt | tmp/main - east
    Damaged pipe: east

    Close 1 valve:
      V1 (on trunk at gate)

    4 customers lose service (7 meters):
      bakery
      laundry (4 meters)
      school
      cottages

    The smallest possible outage is 5 meters (see --least-outage).

`--time-limit` stops any of the searches, but that figure is always exact. If time runs out before a
plan within `--max-valves` is found, you get the one with the fewest valves so far, a warning that it
closes too many, and exit code 4. That doesn't happen if the default order would find a plan within your
number in a fifth of the limit.

## Naming valves to close
`--close VALVE` puts that valve in the plan, even if the damage could be closed off without it. Give it
once for each valve; naming one twice changes nothing. If the name begins with `-`, write `--close=-V1`.

    $ tmp/main examples/town.txt east --close V5
    Damaged pipe: east

    Close 2 valves:
      V2 (on north at nw)
      V5 (on south at sw)

    4 customers lose service:
      bakery
      laundry
      school
      cottages

The plan is chosen in the same order as ever, among those that include every named valve. The fewest
valves and the smallest possible outage are about those plans too. A named valve counts toward
`--max-valves`, and the customers whom it cuts off count in the outage. An unknown valve exits with 2.

Naming a valve never overrides the rules. If it's stuck, or would cost a protected customer its supply,
you get no plan, and exit code 1:

    $ tmp/main examples/town.txt east --close V1
    Damaged pipe: east

    No acceptable set of closures exists with the named valves.

    In the way:
      protected customer hospital has no supply once the named valves are closed

    No valve repair would help.

That list also has anyone whom a stuck named valve would put in the way once it was repaired and closed.
A pipe that's refused without `--close` gets the same refusal with it, whose repairs take no account of
the named valves.

## Describing a network
Each line declares one thing, in any order. A name is one word, and case matters. A line whose first word
begins with `#` is a comment. After a declaration, a `#` that stands alone as a word starts one.

| Line | Meaning |
|-|-|
| `junction NAME...` | Points where pipes meet or end. Declaring them keeps a typo from hiding a route. |
| `pipe NAME JUNCTION JUNCTION` | A pipe between two different junctions. |
| `valve NAME PIPE JUNCTION [stuck]` | A valve on that pipe, at its end by that junction. A `stuck` one can't be closed. |
| `source NAME PLACE` | A supply of gas, at a junction or on a pipe. There has to be at least one. |
| `customer NAME PLACE [protected] [meters N]` | A customer, at a junction or on a pipe. A `protected` one must keep its supply. It has N meters, from 1 to 1000000, or 1 if that's left out. |

The damage, and any source or customer on a pipe, lie between the valves at that pipe's two ends. For
a valve partway along a pipe, split the pipe there with a junction.

Some slips could give an unsafe plan, so they're refused with exit code 2 and the line to mend:
- **After a declaration, any other word that begins with `#`,** as in `valve V3 east ne #2 stuck`. A
  comment may contain `#2`, and `V#2` is a name. But all of `# 2 stuck` is a comment.
- **A last line with no line ending,** whatever it holds, and from standard input too. The description
  may have been cut short, so check it, and if it's whole, end that line. One that's cut exactly between
  two lines can still be accepted.
- **A source at a junction where no pipe ends,** even if there are other sources. A source on a pipe is
  always fine, and so is a customer at such a junction. A description that lacks some other pipe can
  still be accepted, and its plan may leave that route open.

## How long it takes
The search is exact: a branch and bound over minimum cuts, which src/search.stet explains. A grid of
half a million pipes, with 8 valves around the damage, takes about 3 seconds and 460 MB.

Protected customers make the problem hard, though. When a much smaller cut would strand one, the time
can grow exponentially with the number of valves around the damage. On a grid of 20,000 pipes, such a
case took 1 second with 16 valves and 9 seconds with 28. On half a million pipes, 16 valves took 36
seconds. Memory can grow with that number times the network's size, and reached 4.7 GB with 8,000
valves. When you can't wait, add `--time-limit 30s` to get the best plan found by then.

Shuffling a large description's lines can about double the time. The places of the sources and protected
customers matter far more, and the search is quickest when one of them is near a corner of the network. A
town of 5,310 pipes with T-junctions and 29 valves around the damage then took 3 seconds, as written,
reversed or shuffled.

`--least-outage` takes about a second on a street grid of 100,000 pipes. It's the same search, with
every customer who can keep their gas treated as protected. So it gets slow in the same way, when many
valves surround the damage and the few customers are far from it. With 64 such valves on 20,000 pipes,
it took 0.1 seconds with a customer at every junction, and with just one it's in the table below.

`--max-valves` is as quick as that when N allows the least outage. Below that, its time can grow
exponentially with N, and does so fastest with several sources far apart. Most random grids of 600 pipes
took 0.01 seconds. With a valve on every pipe and an N of 17, one source took 0.1 seconds, and one at each
corner took 6. On 20,000 pipes with one source, an N of 15 took 2 seconds. That search starts from the
fewest valves, so it's also slow wherever the default is, even when N turns out to be too few.

`--max-valves` looks for the least outage first. If that's still going after three fifths of
`--time-limit`, it pauses to find the fewest valves, as a plan to fall back on. Where that's slow too, the
pause takes the rest of the time.

These are the worst times known, taken with up to four runs at once on four cores. The rows for
`--max-valves` are the networks in REVIEWS.md, which has the times of an earlier version.

| Network | Valves around the damage | Options | Time |
|-|-|-|-|
| 14,850 pipes with T-junctions, and a source and a protected customer far from any edge | 23 | None | 227 s |
| The same with 5,310 pipes | 29 | None | Unfinished after 400 s |
| A grid of 19,800 pipes, with one customer far from the source | 64 | `--least-outage` | Unfinished after 60 s |
| A grid of 612 pipes, with a source at each corner | 25 | `--max-valves 20` | 29 s (69 s in the review) |
| The same | 25 | `--max-valves 23` | 148 s (334 s in the review) |
| 85 pipes, where any 14 of 28 customers can be spared | 56 | `--max-valves 42` | Unfinished after 400 s |
| A grid of 19,800 pipes, with a hospital near the source and a farm far from it | 64 | `--max-valves 40` | 50 s (95 s in the review) |
| The same | 64 | `--max-valves 60` | Unfinished after 120 s |
| A grid of 19,800 pipes, with a hospital far from the source | 28 | `--max-valves 1` | 9 s (16 s in the review) |

`--close` adds about a second and 110 MB on half a million pipes, however many valves are named. The
search is then as quick or as slow as on a network with those valves shut. That can be slower than
before, if they leave a small cut that would strand a protected customer.

A refusal usually takes little longer than reading the network. But each repair that's needed only to
keep a protected customer's route clear takes more passes over the network, and `--time-limit` doesn't
stop those. A street with 4,000 such valves took 14 seconds.

## What's proved and what's tested
The proofs cover every run that ends with an answer. They rely on the claims of Stet's own libraries.

**Reading** (src/layout.stet, in the terms of src/meaning.stet). If a description is accepted:
- **Proved.** Its last line has a line ending.
- **Proved.** Each source is on a pipe, or at a junction where one ends.
- **Proved.** Every line but blanks and comments was understood, with no word dropped or changed. After a
  declaration, only a `#` by itself started a comment.
- **Proved.** The network has just the sources, customers and valves that were declared, in order, each
  in its place, and `stuck` or `protected` just where its line says so. Each customer has the meters
  that its line gives.
- **Proved.** Whichever valves are closed, gas can get between two junctions or pipes of the network
  just when the described pipes would let it. No pipe is lost, and none is added.

**A plan,** in any of the three orders (`decide` in src/shutoff.stet). Here a plan is only acceptable if it
includes every named valve:
- **Checked on every run, by a check that's proved exact.** It leaves no open path from any source to
  the damage, closes only working valves, includes every named valve, and leaves every protected customer
  connected to a source. If the search ever proposed anything else, the program would crash and print no
  plan.
- **Proved, with checks on every run.** Unless the answer says that time ran out, the plan is within
  `--max-valves`, and no acceptable plan within it is better in the chosen order, by valves or by outage.
  The search is proved, but it finds flows and routes with code that isn't. It checks that code's answers,
  and its own count of the plan's outage, and would crash if a check failed.
- **Proved, with the same checks.** It says that the valves are too few only when they are. Some
  acceptable plan has the fewest that it gives, and none has fewer.
- **Proved.** The valves that it lists are exactly those that were checked as closed.
- **Proved.** Its list of customers who lose service has exactly those who had a path to a source before
  the closures and have none after.
- **Proved.** Some acceptable plan has the smallest possible outage that it gives, and none has a
  smaller one, even if time ran out.

**A refusal of the pipe** (`decide` too):
- **Proved.** Whichever valves are named, the pipe is refused just when no acceptable set would exist
  with none named.
- **Proved.** It names exactly who is *in the way*: each source or protected customer that no choice of
  working valves leaves both with gas and closed off from the damage. There's always at least one, and
  each has its true cause.
- **Proved.** The repairs are of stuck valves, clear all that any repairs could, and clear less if any
  one is left out. Those who are still in the way are exactly those who would be with every valve
  working. If nobody is left, the repairs make a shutoff possible, and otherwise they don't. It lists
  repairs whenever some would help, and only then.

**A refusal of the named valves** (`decide`, in the terms of src/naming.stet):
- **Proved.** It's given only when the pipe can be shut off, but no acceptable plan includes them all.
- **Proved.** It lists exactly the named valves that are stuck, and the sources and protected customers
  that would be in the way with all the named valves closed. That list is never empty.
- **Proved.** If it lists nobody as still in the way, its repairs allow a plan with the named valves, and
  otherwise they don't.

**Printing** (src/main.stet and src/report.stet):
- **Proved.** The answer is about the text that was read and just the pipe and valves that were named,
  and is all that goes to standard output. Once it's written, the exit code is 0, 1, 4 or 5 as in the
  table above. If the description is rejected, the pipe or a named valve is unknown, or the answer can't
  be written, the code is 2 or 3.
- **Proved.** A printed plan begins with a line for each of its valves, and then one for each customer
  who loses service. After its lists, it gives the smallest possible outage just if that's smaller than
  its own, says so just if it has too many valves, and then says so just if the search was stopped.
- **Proved.** The answer that the valves are too few gives your number and the fewest.
- **Proved.** A printed refusal says that it's one, and has a line for everyone in the way. If there
  are repairs, it ends with a line for each, and then one for everyone who would still be in the way.

These are only tested:
- That the search ends, and doesn't crash, so that a plan is found whenever one exists. Also that it's
  stopped only by `--time-limit`, and which plan a stopped search settles for, including the fallback for
  `--max-valves`. Plans are compared with trying every possibility, in each order, on thousands of small
  networks.
- In a refusal of the named valves: each customer's cause, and who is still in the way after the repairs.
  Also that the repairs clear all that any could, with none to spare, and that "No valve repair would
  help" is true.
- How long a search takes, and how that depends on the order of the lines.
- Which order the options ask for, and reading the number after `--max-valves`.
- That a good description is accepted, and that one is rejected if it has no source, has a name that
  begins with `#`, puts a valve where its pipe doesn't end, or gives one name to two valves, two sources
  or two customers.
- That the damage has to be a pipe and not a junction, and what each error says.
- The words for each cause, what a refusal says the repairs would achieve, the wording of an empty list,
  the meters in the list of losses and its heading, and printing the customers who had no supply. A test
  reads the printed plans and refusals for random towns, and compares them with trying every possibility.
- Opening the right file, the exit code for a wrong command line, and which of 2 and 3 a failure gets.
