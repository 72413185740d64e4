# Notes

## Open questions
- **Should fewer valves win even when many more customers lose service?** The spec asks for the
  fewest closures, so they do. If one valve at the only source is enough, and no protected customer
  objects, the plan shuts off the whole town rather than close two valves beside the damage.
- **What if a protected customer has no supply even with every valve open?** No set of closures
  leaves that customer connected, so the command refuses and names the customer.

## Rules that must always hold
1. Once I've closed the valves on the plan, no gas can reach the damaged pipe from any source.
2. The plan never asks me to close a stuck valve.
3. Every protected customer still has gas.
4. No acceptable plan closes fewer valves.
5. The plan lists everyone who loses service, and nobody else.
6. I'm told that there's no plan only when there really is none, and then I'm told who or what is in
   the way.
7. A line that the command can't understand is reported, and never skipped or guessed at.
