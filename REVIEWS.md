# Reviews

## 2027-01-06, at b7cb747
One bug, in what `--max-valves` gives under a time limit. No unsafe plan, wrong list, false refusal or
crash was seen.

### What was tried
- 30,000 small random networks against a separate brute force, in all three orders, with and without
  `--close`: plans, lists, figures, both kinds of refusal, their causes and their repairs. All agreed.
- 47,000 runs on denser networks that need a real search, with `--max-valves` from just below the fewest
  upward. All agreed, and the 2,167 that `--time-limit` stopped gave acceptable plans.
- 2,500 irregular street grids of up to 10,000 pipes, of which the slowest took 2 seconds. Also rings and
  ladders of up to 60,000 pipes, and mains with up to 3,000 side valves.
- Odd and repeated options, line endings, invisible characters, a description given twice or cut short,
  a link, a named pipe, and the program's own output as input.

The inputs below use the `grid` function in test/large.sh. Times were taken with up to four runs at once,
on four cores.

### Bug: after two minutes, `--max-valves` gives too many valves, though a plan within it takes a second
    grid 100 30 | grep -v ^customer > net
    echo 'customer hospital 8_8 protected' >> net
    echo 'customer farm 95_95' >> net
    tmp/main net h50_50 --max-valves 60 --time-limit 120s

**Right answer:** a plan of at most 60 valves, perhaps with "Time ran out". Sparing the farm takes
all 64 valves around the damage, and README.md says that with an N below that, the search "starts from
the fewest valves". That plan has 16, and the program finds it in about a second.

**What it did:** it printed 64 valves and "This plan closes more valves than --max-valves allows." So a
planner who allows more valves loses the plan that they'd have had with fewer:

| Options | Time | Valves | Exit code |
|-|-|-|-|
| None | 1.3 s | 16 | 0 |
| `--max-valves 16` | 2 s | 16 | 0 |
| `--max-valves 20 --time-limit 10s` | 7 s | 16 | 0 |
| `--max-valves 40 --time-limit 10s` | 10 s | **64** | 4 |
| `--max-valves 40 --time-limit 120s` | 95 s | 16 | 0 |
| `--max-valves 60 --time-limit 120s` | 120 s | **64** | 4 |

### For the owner to decide
README.md or NOTES.md allows each of these, but each could hurt a planner.
1. **A protected customer can lose that word unnoticed.** `head -c -11 examples/town.txt | tmp/main - east`
   reads a file that's cut short in its last line, closes V1, cuts off the hospital and exits with 0. So
   does writing `customer hospital sw #2 protected`, where `#2` starts a comment. The only sign is the
   hospital's name among the losses. A file that had lost a source's line wouldn't give even that.
2. **`--max-valves` can take minutes on a small network.** Its ticket asked for seconds on ordinary grids
   of 600 pipes, and the worst that README.md quotes is 12. Are these ordinary?
   - Take `grid 18 9` without its hospital and source. Put a source at each corner, and make Vh6_9, Vh7_9
     and Vh8_9 stuck. That's 612 pipes, with 25 valves around h9_9. `--max-valves 20` took 69 seconds, and
     23 took 334. The other two orders took 3 ms.
   - Take 28 junctions with a customer each. Join each to the source by one pipe, and to one end of the
     damaged pipe by two, all with valves. That's 85 pipes. `--max-valves 42` hadn't finished after 400
     seconds, though sparing any 14 customers is best.
3. **Learning that the valves are too few takes as long as finding the fewest.** On `grid 100 12`,
   `h50_50 --max-valves 1` took 16 seconds. On `grid 100 30`, with `--time-limit 5s`, it gave 64 valves
   and "a better one may exist", and never said that one valve can't do.
4. **Repairs for a refused pipe ignore `--close`,** as NOTES.md asks about. `examples/town.txt west
   --close V1` says that repairing V6 would make a shutoff possible. With V6 repaired, the same command is
   refused again, with "No valve repair would help."

## 2027-01-06, a second review, at 8ea8678
One bug, in how long the default search takes. No unsafe plan, wrong list or crash was seen. The code is
the same as above, so that review's bug and questions still stand.

### What was tried
- 71,000 runs on 8,000 networks of up to 500 pipes, in all three orders, with and without `--close`.
  Each plan's safety and lists were checked separately. The exit code, valve count and outage stayed the
  same after shuffling the lines, adding a second town with or without gas, doubling every valve, naming
  the plan's own valves, protecting places that it spared, and making unused valves stuck.
- Making the suggested repairs for 1,743 of those refusals. Each set worked, and had no valve to spare.
- The time of 65,000 runs on towns of up to 10,000 pipes, with up to 8 sources and 100 protected
  customers, valves at both ends of pipes, and customers on pipes. The slowest took 0.3 seconds.
- 824 damaged pipes on such grids of 80,000 to 100,000 pipes. `--least-outage` always took under a second.
  The default ran out of a 15-second limit 7 times, with plans of 21 to 196 valves.
- Long mains in towns of crossroads and of T-junctions, with the lines in either order.
- A street of a million pipes with a million meters on each (5 s, 1.1 GB), and `--time-limit 30s` deep in
  a search on half a million pipes (32 s, 1.9 GB).
- Keywords as names, odd durations and file names, a folder, a full disk, and closed input and output.

Times were taken with up to four runs at once, on four cores.

### Bug: a town of 5,310 pipes takes 8 minutes, but 3 seconds with its lines reversed
`tees` is the `grid` of test/large.sh without its source, its hospital and every other north-south pipe,
so its streets meet in T-junctions.

    tees() {
      grid "$@" | grep -v 'hospital\|^source' |
        awk -F '[ _]' '!/^(pipe |valve V)v/ { print; next } { x = $2; gsub(/[Vv]/, "", x) } (x + $3) % 2 == 0'
    }
    tees 60 26 > net
    echo 'source gate 59_57' >> net
    echo 'customer hospital 1_1 protected' >> net
    echo 'customer clinic 25_18 protected' >> net
    tmp/main net h30_30
    tac net | tmp/main - h30_30

**Right answer:** 29 valves and 27 customers cut off, in seconds. README.md lets the lines come in any
order, and the second command finishes the exact search of the same network in 3 seconds.

**What it did:** the first command printed nothing for 488 seconds, and then gave the same valves and
customers. README.md warns that the time can grow exponentially, but quotes 12 seconds for 28 valves on a
network four times this size, and doesn't say that the order of the lines matters.

| Network | Source | Pipes | Valves | As written | Reversed |
|-|-|-|-|-|-|
| `tees 60 20` | 59_57 | 5,310 | 23 | 62 s | 0.9 s |
| `tees 60 26` | 59_57 | 5,310 | 29 | **488 s** | 3.0 s |
| `tees 80 24` | 79_77 | 9,480 | 27 | **453 s** | 3.6 s |
| `tees 100 20` | 99_97 | 14,850 | 23 | **160 s** | 2.8 s |

With the source and protected customers elsewhere, the reversed order can be the slow one. One protected
customer can be slow too: a similar town of 14,850 pipes, with 23 valves around the damage, took 401 seconds.

### For the owner to decide
1. **A source that's joined to no pipe is accepted.** Leave the trunk main out of the example, and
   protect nobody: `sed '/trunk/d; s/ protected//' examples/town.txt | tmp/main - east`. That says "No
   valves need closing: no source is connected to this pipe", lists everyone as never supplied, and exits
   with 0. It's true of the description, but such a source is almost surely a mistake. If it's one of two
   sources, the plan looks ordinary and may leave its route open, with no sign at all.
2. **A refusal of the named valves doesn't say which of them cut a customer off.**
   `examples/town.txt east --close V2 --close V4 --close V5 --close V7` says only that the hospital "has no
   supply once the named valves are closed". Dropping V7 gives a plan, and dropping any other doesn't. The
   planner has to find that by trial.
