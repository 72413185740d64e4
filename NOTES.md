# Notes

## Open questions
None.

## Rules that must always hold
These hold however I choose among plans. If I name valves, rules 4, 6, 7, 10 and 11 are about the plans
that include them all, unless the pipe would be refused with none named. Naming a valve never overrides
rule 2 or 3.
1. Once I've closed the valves on the plan, no gas can reach the damaged pipe from any source.
2. The plan never asks me to close a stuck valve.
3. Every protected customer still has gas.
4. Unless I'm told that time ran out, the plan is within my number of valves, and no acceptable plan
   within it is better in the order that I chose.
5. The plan lists everyone who loses service, and nobody else.
6. I'm told that there's no plan only when there really is none, and then I'm told exactly who or
   what is in the way.
7. The repairs that I'm told of clear all that any repairs could, and I'm told that none would help
   only when that's so.
8. Every pipe, valve, source and customer counts just as I described it.
9. A line that the command can't understand is reported, and never skipped or guessed at.
10. I'm told that my number of valves is too few only when it is, and never by a search that was stopped.
11. The smallest possible outage can really be had, and no acceptable plan beats it, even if time ran out.
12. Any plan that I'm given includes every valve that I named.
13. A description never gets a plan if a word after a declaration begins with `#`, and is neither a `#` by
    itself nor in a comment. The error tells me which line to mend.
14. Nor does one whose last line has no line ending, and the error gives that line.
15. Nor does one with a source at a junction where no pipe ends, and the error gives its line and name.
16. With `--max-valves`, I get a plan within my number whenever the default would finish with one in a
    fifth of my time limit.

## Other rules
- Valves, sources and customers are listed in the order of the description, and the same description
  always gives the same plan unless the time limit runs out. Another order of its lines may give
  another, equally good plan.
- The numbers after `meters` and `--max-valves` are digits alone, with no sign, and may begin with zeros.
  `--max-valves` has no upper limit.
- An unprotected customer who had no supply to begin with is listed apart, and doesn't count as losing
  service.
- Pipes and junctions share one set of names. Valves, sources and customers each have their own.
- Several valves at the same end of a pipe are in series, so closing any one of them is enough.
- Only the first mistake found in a description is reported. The text has to be UTF-8, with no control
  characters but tabs and line endings.
- A last line with no ending is reported before any other mistake, unless an earlier line isn't UTF-8. A
  CR alone isn't an ending. A file that has only a byte-order mark counts as empty.
- The time limit counts from the start of the run, but only stops the search for a better plan. Reading
  the network, finding one acceptable plan and checking it always run to the end. So an answer that
  takes no search is exact even when the limit has passed.
- Large numbers of meters have commas, as in `cottages (1,200 meters)`.
- Of several unknown valves after `--close`, only the first on the command line is reported. That comes
  before any refusal.
- A refusal over the named valves comes before "too few valves". Naming more valves than `--max-valves`
  allows is otherwise answered like any other number that's too few.
