# Notes

## Open questions
- **Should fewer valves win even when many more customers lose service?** The spec asks for the
  fewest closures, so they do. If one valve at the only source is enough, and no protected customer
  objects, the plan shuts off the whole town rather than close two valves beside the damage.
- **What if a protected customer has no supply even with every valve open?** No set of closures
  leaves that customer connected, so the command refuses and names the customer. One such line
  blocks every shutoff in the network. The alternative is to print a plan, with a warning.
- **Should a refusal suggest the fewest repairs?** None of those that it suggests can be left out, but
  a smaller set might also do: it may name three stuck valves on one route to a hospital, when one on
  another route would be enough. Finding the fewest would take a search like the one for closures.
- **Should there be a time limit by default, and should it cover the advice on repairs?** The spec asks
  for the fewest closures, so without `--time-limit` the command searches, silently, for as long as
  that takes. The limit never cuts the advice short. README.md says when either is slow.

## Rules that must always hold
1. Once I've closed the valves on the plan, no gas can reach the damaged pipe from any source.
2. The plan never asks me to close a stuck valve.
3. Every protected customer still has gas.
4. No acceptable plan closes fewer valves.
5. The plan lists everyone who loses service, and nobody else.
6. I'm told that there's no plan only when there really is none, and then I'm told exactly who or
   what is in the way.
7. The repairs that I'm told of clear all that any repairs could, and I'm told that none would help
   only when that's so.
8. Every pipe, valve, source and customer counts just as I described it.
9. A line that the command can't understand is reported, and never skipped or guessed at.

## Other rules
- Valves, sources and customers are listed in the order of the description, and the same description
  always gives the same plan unless the time limit runs out.
- Each `customer` line counts as one customer when ties are broken.
- An unprotected customer who had no supply to begin with is listed apart, and doesn't count as losing
  service.
- Pipes and junctions share one set of names. Valves, sources and customers each have their own.
- Several valves at the same end of a pipe are in series, so closing any one of them is enough.
- Only the first mistake found in a description is reported. The text has to be UTF-8, with no control
  characters but tabs and line endings.
- The time limit counts from the start of the run, but only stops the search for a better plan. Reading
  the network, finding one acceptable plan and checking it always run to the end.
