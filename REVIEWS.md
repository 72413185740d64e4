# Reviews

## 2027-01-06, at b7cb747
One bug, in what `--max-valves` gives under a time limit. No unsafe plan, wrong list, false refusal or
crash was seen.

### What was tried
- 30,000 small random networks against a separate brute force, in all three orders, with and without
  `--close`: plans, lists, figures, both kinds of refusal, their causes and their repairs. All agreed.
- 47,000 runs on denser networks that need a real search, with `--max-valves` from just below the fewest
  upward. All agreed, and the 2,167 that `--time-limit` stopped gave acceptable plans.
- 2,500 irregular street grids of up to 10,000 pipes, of which the slowest took 2 seconds. Also rings and
  ladders of up to 60,000 pipes, and mains with up to 3,000 side valves.
- Odd and repeated options, line endings, invisible characters, a description given twice or cut short,
  a link, a named pipe, and the program's own output as input.

The inputs below use the `grid` function in test/large.sh. Times were taken with up to four runs at once,
on four cores.

### Bug: after two minutes, `--max-valves` gives too many valves, though a plan within it takes a second
    grid 100 30 | grep -v ^customer > net
    echo 'customer hospital 8_8 protected' >> net
    echo 'customer farm 95_95' >> net
    tmp/main net h50_50 --max-valves 60 --time-limit 120s

**Right answer:** a plan of at most 60 valves, perhaps with "Time ran out". Sparing the farm takes
all 64 valves around the damage, and README.md says that with an N below that, the search "starts from
the fewest valves". That plan has 16, and the program finds it in about a second.

**What it did:** it printed 64 valves and "This plan closes more valves than --max-valves allows." So a
planner who allows more valves loses the plan that they'd have had with fewer:

| Options | Time | Valves | Exit code |
|-|-|-|-|
| None | 1.3 s | 16 | 0 |
| `--max-valves 16` | 2 s | 16 | 0 |
| `--max-valves 20 --time-limit 10s` | 7 s | 16 | 0 |
| `--max-valves 40 --time-limit 10s` | 10 s | **64** | 4 |
| `--max-valves 40 --time-limit 120s` | 95 s | 16 | 0 |
| `--max-valves 60 --time-limit 120s` | 120 s | **64** | 4 |

### For the owner to decide
README.md or NOTES.md allows each of these, but each could hurt a planner.
1. **A protected customer can lose that word unnoticed.** `head -c -11 examples/town.txt | tmp/main - east`
   reads a file that's cut short in its last line, closes V1, cuts off the hospital and exits with 0. So
   does writing `customer hospital sw #2 protected`, where `#2` starts a comment. The only sign is the
   hospital's name among the losses. A file that had lost a source's line wouldn't give even that.
2. **`--max-valves` can take minutes on a small network.** Its ticket asked for seconds on ordinary grids
   of 600 pipes, and the worst that README.md quotes is 12. Are these ordinary?
   - Take `grid 18 9` without its hospital and source. Put a source at each corner, and make Vh6_9, Vh7_9
     and Vh8_9 stuck. That's 612 pipes, with 25 valves around h9_9. `--max-valves 20` took 69 seconds, and
     23 took 334. The other two orders took 3 ms.
   - Take 28 junctions with a customer each. Join each to the source by one pipe, and to one end of the
     damaged pipe by two, all with valves. That's 85 pipes. `--max-valves 42` hadn't finished after 400
     seconds, though sparing any 14 customers is best.
3. **Learning that the valves are too few takes as long as finding the fewest.** On `grid 100 12`,
   `h50_50 --max-valves 1` took 16 seconds. On `grid 100 30`, with `--time-limit 5s`, it gave 64 valves
   and "a better one may exist", and never said that one valve can't do.
4. **Repairs for a refused pipe ignore `--close`,** as NOTES.md asks about. `examples/town.txt west
   --close V1` says that repairing V6 would make a shutoff possible. With V6 repaired, the same command is
   refused again, with "No valve repair would help."
