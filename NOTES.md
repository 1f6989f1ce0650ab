# Notes

## Open questions about the spec
- **What if the single run exits with 1, and the unhelpful scheduler's first search meets a mistake in the rules that chance missed?** Rule 14 asks for 1. But its ticket also says that mistakes and exit codes stay as they were unless a search is cut short, and rule 6 says that a bad value is reported. So that mistake still stops the run, with 2. One that's met after a search was cut short gives way to the single run's trouble.

## Rules that must always hold
1. A node reads only itself and its neighbors.
2. A node fires only a rule whose condition holds, and changes only its own variables.
3. Simultaneous moves all read the old state.
4. A reported cycle returns to exactly the same state when it's replayed, and that state is unhealthy. The run had that state at both of the steps that the report names.
5. The moves until recovery and the relapses in a report are those of the run, and a network that ends unhealthy is never called recovered.
6. A variable never holds a value outside its declaration. A rule that would break this is reported, not wrapped or clamped.
7. The same seed gives the same run.
8. A report that's replayed with the rules, network and constants that made it is never said to have been made on others.
9. Each count in a summary of trials agrees with the reports of those same runs, made one at a time.
10. If `--every-start` counts a start as "must recover", no run from it with that kind of step relapses, goes round an unhealthy cycle, gets stuck or takes longer than stated.
11. It counts a start under a trouble only if some run from it really meets that trouble.
12. Each of its examples, when replayed, does what the report says.
13. Hiding a variable changes nothing about the run itself. Its moves, its counts and its exit code are the same as without `--hide`.
14. The unhelpful scheduler never does less harm than the single one with the same seed, start and limits. If that exits with 1, so does it, apart from the open question above. If neither has trouble, it takes at least as many moves to recover.

## Other rules
- When several conditions hold at a node, the first of those rules in the file fires. The scheduler chooses nodes, never rules.
- The unhelpful scheduler moves one node at a time, and may be unfair. A report says so when its cycle starves a node.
- A cycle is unhealthy if any of its states is.
- The watch is 1,000 steps on any network, unless `--watch` gives a number.
- A run ends when no node can move, when it has stayed healthy for `--watch` steps, or when it's unhealthy at or after `--steps` steps (100,000).
- An unhealthy cycle ends a simultaneous or unhelpful run. A single run goes on, since chance may leave the cycle, but still reports it and exits with 1. Only a run's first cycle is reported.
- A seed gives every scheduler the same start. With no `--seed`, one is picked and printed. Trials use one seed after another.
- Scrambling gives each variable any value that its declaration allows, all equally likely. Ids and links are never corrupted.
- A rule that leaves every value as it was still counts as a move.
- A mistake in a rule's assignments stops the run as soon as that rule could fire, even if its node isn't picked, or if only the unhelpful scheduler's search reached that state. The one exception is in the open question.
- The unhelpful scheduler searches fewer states on larger or denser networks, unless `--search` gives a number. If that cuts a search short, it follows the worst moves that it found and searches again. When it knows of no more harm, it picks at random.
- If its run has no trouble and its search was cut short, it makes the single run too, and reports that one's moves if they do more harm, up to the end of any cycle. A mistake in that single run stops it.
- One run searches at most ten times that many states, and five more for each step. Once it has used those, its searches are shorter. The five stop at a total that's smaller on denser networks, about 3,000 on a complete graph of 100 nodes and 7,500,000 on a ring, and then it picks at random.
- A search tries first the move that leaves the most nodes able to move. Once one has been cut short, the later ones don't work that out for a node whose neighbors have more than 64 links in all.
- The watch doesn't end while the unhelpful scheduler knows a way to a relapse.
- Under the unhelpful scheduler, a summary of trials ends by counting the runs whose own reports say "No order of single moves", and those whose reports say "A worse order of moves may exist". A run with any trouble is in neither, and nor is one that starts with no move to make. A count of 0 is left out.
- `--every-start` counts a start under each trouble that some run from it can meet, however late. Its "at most" is exact, and covers just the starts that must recover. The most steps may come from another start than the most moves.
- Its example is the first of these that exists: the first unhealthy state on a cycle, with its shortest way round; the first stuck state; the first healthy state that can relapse in one step; the first start that can take the most moves, with its turns up to recovery.
- States are ordered by the values in their `state:` lines, from the left: lower numbers first, `false` before `true`, names as declared, and `none` before neighbors by number. Among equally good turns, an example takes the lower node at the first difference.
- A mistake in the rules in any state stops `--every-start`, and is shown for the first such state, with no seed. Too many starts are refused before any state is looked at, but after the network and the rules have been accepted.
- `--replay` uses the network and constants on the command line. It ignores the scheduler, the seed and the limits on steps, and refuses a turn in which no node can move.
- If a replayed file's first line is the whole heading of a report or a replay, and names the network and constants in other words than this replay's heading, a line under that heading gives the file's words. If the state or turns are refused, or the replay stops with a mistake in the rules, the line ends the error message instead. It isn't added when the rules or options are refused, since the file hasn't been read by then. What `--every-start` prints is a report, and a summary of `--trials` isn't.
- A supplied graph's links go both ways, and it may be in several pieces. If it's a tree, it has `parent` and `children`, with node 0 as the root. Only `--ring` has `left` and `right`.
- In any file, a line may end with LF, CR LF or CR.
- A rule may list a neighbor's neighbors and compare them with other nodes, but can't read anything from them.
- A chain is refused at its second operator, whatever the types of its sides. A `not` or an `else` takes the whole comparison after it, so `a == not b == c` is no chain.
- A definition is worked out only where its value is needed, so a mistake in it stops nothing until then.
- Only a name that depends on its node may follow a dot. `n.K` is refused for a constant, and so is `n.d` for a `def` that never uses its own node.
- A brief timeline shows the first and last 15 steps up to just after recovery, and those at the first relapse and at a cycle's ends. It's left out if the nodes would take more than 100 columns, with just the variables that are shown.
- `--hide` leaves a variable out of the timeline and the `Last state:` line, and never out of the `state:` line. Whether two states are the same, as in a cycle or at the end of a replay, still depends on every variable.
- The names after `--hide` are checked once the network, the rules and `--set` have been accepted, even if the report would show no values. The first that isn't a variable is refused, even if the others hide everything.
- Numbers have 64 bits. An expression is refused if it has about 500 levels of parentheses, or 2,000 levels in all with the definitions that it uses.
