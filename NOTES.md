# Notes

## Rules that must always hold
These hold for every choice of options. If I name valves, rules 5 to 8 are about the plans that include
them all, unless the pipe would be refused with none named.
1. Once I've closed the valves on the plan, no gas can reach the damaged pipe from any source.
2. The plan includes every valve that I named, and never asks me to close a stuck one.
3. Every protected customer still has gas.
4. The plan lists everyone who loses service, and nobody else.
5. Unless I'm told that time ran out, the plan is within my number of valves, and no acceptable plan
   within it is better in the order that I chose. Even then, it's within my number whenever the default
   would finish with such a plan in a fifth of my time limit.
6. The smallest possible outage can really be had, and no acceptable plan beats it, even if time ran out.
7. I'm told that my number of valves is too few only when it is, and never by a search that was stopped.
8. I'm told that there's no plan only when there really is none, and then I'm told exactly who or what
   is in the way. The repairs that I'm told of clear all that any repairs could, and I'm told that none
   would help only when that's so.
9. Every pipe, valve, source and customer counts just as I described it. No line is skipped or guessed at,
   so a description gets no plan, and I'm told which line to mend, if it has any of these:
   - a line that the command can't understand
   - a word after a declaration that begins with `#`, and is neither a `#` by itself nor in a comment
   - a last line with no line ending
   - a source at a junction where no pipe ends, in which case I'm told the source's name too

## Other rules
- Valves, sources and customers are listed in the order of the description, and the same description
  always gives the same plan unless the time limit runs out. Another order of its lines may give
  another, equally good plan.
- An unprotected customer who had no supply to begin with is listed apart.
- The numbers after `meters` and `--max-valves` are digits alone, with no sign, and may begin with zeros.
  `--max-valves` has no upper limit. Large numbers are printed with commas, as in `cottages (1,200 meters)`.
- Pipes and junctions share one set of names. Valves, sources and customers each have their own.
- Several valves at the same end of a pipe are in series, so closing any one of them is enough.
- A description has to be UTF-8, with no control characters but tabs and line endings. A CR alone isn't
  an ending, and a file that has only a byte-order mark counts as empty.
- Only the first mistake found is reported. In a description, a last line with no ending comes before any
  other, unless an earlier line isn't UTF-8. Of several unknown valves after `--close`, it's the first
  on the command line.
- An unknown valve is reported before any refusal, and a refusal of the named valves before "too few
  valves".
- The time limit counts from the start of the run, but only stops the search for a better plan. Reading
  the network, finding one acceptable plan and checking it always run to the end. So an answer that
  takes no search is exact even when the limit has passed.
