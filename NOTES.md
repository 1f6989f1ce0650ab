# Notes

## Rules that must always hold
1. A node reads only itself and its neighbors.
2. A node fires only a rule whose condition holds, and changes only its own variables.
3. Simultaneous moves all read the old state.
4. A reported cycle returns to exactly the same state when it's replayed, and that state is unhealthy. The run had that state at both of the steps that the report names.
5. The moves until recovery and the relapses in a report are those of the run, and a network that ends unhealthy is never called recovered.
6. A variable never holds a value outside its declaration. A rule that would break this is reported, not wrapped or clamped.
7. The same seed gives the same run, and gives every scheduler the same start.
8. A report that's replayed with the rules, network and constants that made it is never said to have been made on others.
9. Each count in a summary of trials agrees with the reports of those same runs, made one at a time.
10. `--every-start` counts a start under a trouble only if some run from it really meets that trouble. If it counts one as "must recover", no run from it with that kind of step meets any trouble, or takes longer than stated. Its example, when replayed, does what the report says.
11. Hiding a variable changes nothing about the run itself: its moves, its counts, its exit code, or whether two states are the same.
12. The unhelpful scheduler never does less harm than the single one with the same seed, start and limits. If neither has trouble, it takes at least as many moves to recover. If the single run exits with 1, so does it, unless its first search meets a mistake in the rules, which stops the run with 2.

## Other rules
These are the ones that neither SPEC.md nor README.md gives.

### Runs
- Scrambling gives each variable any value that its declaration allows, all equally likely. Ids and links are never corrupted.
- With no `--seed`, one is picked and printed. Trials use one seed after another.
- A rule that leaves every value as it was still counts as a move.
- A run ends when no node can move, when the watch is over, or when it's unhealthy at or after `--steps` steps (100,000).
- A cycle is unhealthy if any of its states is, and only a run's first is reported. It ends a simultaneous or unhelpful run. A single run goes on, since chance may leave the cycle, but still exits with 1.
- A mistake in a rule's assignments is met as soon as that rule could fire, even if its node isn't picked, or if only a search reached that state.

### The unhelpful scheduler
- It may be unfair, and a report says so when its cycle starves a node. The watch doesn't end while it knows a way to a relapse.
- If a search is cut short, it follows the worst moves that it found and searches again. When it knows of no more harm, it picks at random.
- One search reaches fewer states on larger or denser networks, unless `--search` gives a number. One run searches at most ten times that many, and five more for each step. The five stop at a total of about 7,500,000 on a ring, or 3,000 on a complete graph of 100 nodes. Searches get shorter as that budget runs out.
- A search tries first the move that leaves the most nodes able to move. Once one has been cut short, the later ones don't work that out for a node whose neighbors have more than 64 links in all.
- After a first search that was cut short, a run with no trouble, or one that meets a mistake, is compared with the single run. Trouble is worse than a mistake, and a mistake is worse than any recovery. The single run is reported, up to the end of any cycle, only if it's worse.
- A summary of trials counts the runs whose own reports say "No order of single moves", and those that say "A worse order of moves may exist". A run that starts with no move to make is in neither. A count of 0 is left out.

### `--every-start`
- States are ordered by the values in their `state:` lines, from the left: lower numbers first, `false` before `true`, names as declared, and `none` before neighbors by number.
- The example shows the first state of its kind: an unhealthy one on a cycle, with its shortest way round; a stuck one; a healthy one that can relapse in one step; or a start that can take the most moves, with its turns up to recovery. Among equally good turns, it takes the lower node at the first difference.
- The most steps may come from another start than the most moves.
- A mistake is shown for the first state that has one, with no seed. Too many starts are refused before any state is looked at, but after the network and the rules have been accepted.

### Replays
- `--replay` ignores the scheduler, the seed and the limits on steps, and refuses a turn in which no node can move.
- The line that says a replay may differ needs the file's first line to be a whole heading, and gives the file's own words. What `--every-start` prints counts as a report. The line isn't added when the rules or options are refused, since the file hasn't been read by then.

### Files and the language
- In any file, a line may end with LF, CR LF or CR.
- A supplied graph's links go both ways, and it may be in several pieces. If it's a tree, it has `parent` and `children`, with node 0 as the root. Only `--ring` has `left` and `right`.
- A rule may list a neighbor's neighbors and compare them with other nodes, but can't read anything from them.
- A chain of comparisons is refused at its second operator, whatever the types of its sides. A `not` or an `else` takes the whole comparison after it, so `a == not b == c` is no chain.
- A definition is worked out only where its value is needed, so a mistake in it stops nothing until then.
- Only a name that depends on its node may follow a dot. `n.K` is refused for a constant, and so is `n.d` for a `def` that never uses its own node.
- Numbers have 64 bits. An expression is refused if it has about 500 levels of parentheses, or 2,000 levels in all with the definitions that it uses.

### What's shown
- A brief timeline shows the first and last 15 steps up to just after recovery, and those at the first relapse and at a cycle's ends. It's left out if the nodes would take more than 100 columns, with just the variables that are shown.
- The names after `--hide` are checked once the network, the rules and `--set` have been accepted, even if the report would show no values. The first that isn't a variable is refused, even if the others hide everything.
