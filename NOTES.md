# Notes

## Open questions about the spec
- **Which rule fires when several conditions hold at one node?** The first in the file. The scheduler chooses nodes, never rules.
- **May the unhelpful scheduler move several nodes at once, and must it be fair?** It moves one node at a time, and may starve a node. A report says so when its cycle does.
- **Is a cycle that passes through healthy states an unhealthy cycle?** Yes, if any of its states is unhealthy, since the network then relapses forever.

## Rules that must always hold
1. A node reads only itself and its neighbors.
2. A node fires only a rule whose condition holds, and changes only its own variables.
3. Simultaneous moves all read the old state.
4. A reported cycle returns to exactly the same state when it's replayed, and that state is unhealthy.
5. The moves until recovery and the relapses in a report are those of the run, and a network that ends unhealthy is never called recovered.
6. A variable never holds a value outside its declaration. A rule that would break this is reported, not wrapped or clamped.
7. The same seed gives the same run.
