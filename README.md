# settle

A workbench for self-stabilizing algorithms. You write local rules and say what a healthy network
looks like. `settle` scrambles a ring, a tree or your own graph, runs the rules under a scheduler,
and reports the moves until recovery, any relapses and any unhealthy cycle. On a small network, it can
check every start and give a verdict.

Build it with `stet build -o tmp/settle`, and put that on your PATH.

## A first run
This is Dijkstra's token ring, from examples/token-ring.rules:

    const K = N + 1
    var x: 0..K-1
    def token = if id == 0 then x == left.x else x != left.x
    rule bump: id == 0 and token -> x := (x + 1) % K
    rule copy: id != 0 and token -> x := left.x
    healthy: count(n in nodes: n.token) == 1

Watch it recover:

    $ settle examples/token-ring.rules --ring 6 --seed 3
    On a ring of 6 nodes, K=7, single scheduler, seed 3

    Each node shows its x. A node in [ ] moves, and one in ( ) could but waits.
    node   0   1   2   3   4   5
       0   4   4  (1) [3] (2)  2   unhealthy  copy
       1   4   4  (1)  1  [2]  2   unhealthy  copy
       2   4   4  (1)  1   1  [2]  unhealthy  copy
       3   4   4  [1]  1   1   1   healthy    copy
       4   4   4   4  [1]  1   1   healthy    copy
       5   4   4   4   4  [1]  1   healthy    copy
       6   4   4   4   4   4  [1]  healthy    copy
     ...

    Recovered after 3 moves, and stayed healthy for the 1,000 steps watched.
    No relapses.

Give it too few states, look for a start that never recovers, and replay the cycle:

    settle examples/token-ring.rules --ring 5 --set K=3 --scheduler unhelpful --trials 100 --seed 1
    settle examples/token-ring.rules --ring 5 --set K=3 --scheduler unhelpful --seed 4 > tmp/report
    settle examples/token-ring.rules --ring 5 --set K=3 --replay tmp/report

examples/ also has coloring, matching, a spanning tree, an independent set and a census that relapses:

    settle examples/coloring.rules --ring 6 --scheduler simultaneous --seed 3
    settle examples/matching.rules --graph examples/petersen.graph

## Hiding a variable
`--hide NAME` leaves a variable out of the timeline and the `Last state:` line, in any kind of report. It can be repeated,
so long as one variable is left. The columns get narrower, so a larger network fits in a brief timeline.

    $ settle examples/spanning-tree.rules --ring 6 --scheduler simultaneous --seed 1 --hide next
    On a ring of 6 nodes, simultaneous scheduler, seed 1

    Each node shows its hops. A node in [ ] moves, and one in ( ) could but waits.
    node   0   1   2   3   4   5
       0  [4] [3] [4] [2] [4] [1]  unhealthy  repair
       1   0  [5] [3] [5] [2] [5]  unhealthy  repair
       2   0   1  [6] [3] [6]  1   unhealthy  repair
       3   0   1   2  [6]  2   1   unhealthy  repair
       4   0   1   2   3   2   1   healthy

    Recovered after 15 moves in 4 steps, and stayed healthy until no node could move.
    No relapses.

The run itself is the same, so a node that changes only a hidden variable is still shown moving.
**The `state:` line of a cycle or an example keeps every variable,** because `--replay` needs them all.
Messages about mistakes show them all too, and `--start` still needs them all.

## Checking every start
Trials can miss a rare start that never recovers. `--every-start` checks every state that the declarations allow:

    $ settle examples/token-ring.rules --ring 5 --set K=3 --every-start --timeline off
    On a ring of 5 nodes, K=3, single scheduler, every start

    Not self-stabilizing on this network.

    243  checked
    216  must recover                     in at most 18 moves
      0  can relapse
     27  can go round an unhealthy cycle
      0  can get stuck

    Unhealthy cycle of 15 moves: step 15 has the same state as step 0.
    To replay it, give this report to --replay.
    state: x=0,0,2,1,0
    turns: 0 4 3 2 1 0 4 3 2 1 0 4 3 2 1

**A verdict covers only that network, those constants and that kind of step.** Under `single` and `unhelpful` alike,
the check considers every order of single moves, fair or not. Under `simultaneous`, all the nodes that can move do.

A start counts under each trouble that some run from it can meet, so it may be in several rows. Otherwise it must recover,
and "at most" is the most that any of those starts can take. The exit code is 0 if they all must recover, and 1 if not.
The report ends with one example: an unhealthy cycle, or failing that a stuck state, a relapse, or the slowest recovery.

More than 10,000,000 starts are refused, so use a smaller network or `--trials`. The token ring with `--ring 7` has
2,097,152 starts, and takes about 3 seconds and 200 MB. At the limit, a check of simple rules can take half a minute and 2 GB.
A mistake in the rules in any state stops the check. It ignores `--seed`, `--steps`, `--watch` and `--search`,
and refuses `--start`, `--trials` and `--replay`.

## Networks and schedulers
| Option | Network |
|-|-|
| `--ring N` | Nodes 0 to N-1 in a circle. Node 0's `left` is node N-1. |
| `--tree N` | A balanced binary tree under node 0. `--branches K` gives each node K children, so 1 makes a line. |
| `--graph FILE` | Each line has a node's number, and then any of its neighbors. Number nodes from 0, with no gaps. |

`--ring` and `--tree` take at most 10,000,000 nodes, and `--graph` has no limit. A smaller network can still
exhaust memory, which stops the command with exit code 102.

| `--scheduler` | At each step |
|-|-|
| `single` (default) | One node moves, chosen at random from those that can. |
| `simultaneous` | Every node that can move does, and all of them read the old state. |
| `unhelpful` | One node moves, chosen by searching ahead for a deadlock or an unhealthy cycle, or failing that a relapse, or else the slowest recovery. |

A *move* is one node firing one rule. A *relapse* is a step from a healthy state to an unhealthy one.
A run has *recovered* at the point after which it stays healthy. It's then watched for 1,000 more steps
on any network, which is evidence and not proof that it always will. A later relapse is missed, with exit code 0,
unless `--watch` is raised. But when the unhelpful scheduler's search covers every reachable state and finds no
trouble, the report says so, and then no order of single moves from that start does worse.
Of the runs with no trouble, a summary of `--trials` counts those whose search was complete, and those whose search
stopped early.

**The unhelpful scheduler never does less harm than chance.** Take the single run with the same seed, start and limits.
If it exits with 1, so does the unhelpful run, and if neither has trouble, the unhelpful run takes at least as many moves
to recover. That holds for each trial, and for any `--search`. But a short search may do no more harm than chance, and the
report then shows the single run's moves. A mistake in the rules may stop the unhelpful run with exit code 2: one that the
single run meets, one that its first search meets, or, if the single run has no trouble, one that it meets later.

`--start 'x=2,0,1'` replaces the scramble. `--replay` reads a `state:` line and a `turns:` line, from a report
or from a file of your own, where each turn is a node's number or `all`. `--help` lists the other options.

A replay uses the network and constants on the command line. If the file's first line is the heading of a report
or a replay, and names others, this line comes under the replay's heading, or at the end of its error message:

    The report was made on a ring of 5 nodes, K=3, so this replay may differ.

A heading can't reveal changed rules, or different links among as many nodes, so a replay may differ without that line.
A summary of `--trials` isn't a report.

The exit code is 0 if the network recovered with no relapse or unhealthy cycle, and 1 if it didn't.
It's 2 for a mistake in the options, the files or the rules, and 3 if the output couldn't be written.

## Which runs can be slow
A step runs the rules again only at the nodes that moved and their neighbors. So coloring a ring of a million nodes makes
100,000 single moves in about a second, and takes about 300 MB. These can still take minutes or more:
- **A `healthy` condition that visits every node,** as a `count` does, on a large network. It's worked out afresh at every step,
  so 100,000 steps on 10,000 nodes take most of a minute.
- **Long or nested folds.** Within one condition or assignment, a costly `def` is worked out once for each node, or just once
  if it never uses its own node. So give an inner fold a `def`, if it doesn't use the outer one's item. But nothing is kept
  for the next condition, assignment or step, so a number that never changes is quicker as a `const`.
- **The unhelpful scheduler on tens of thousands of nodes,** since each state that it searches is a copy of the whole network.
- **The unhelpful scheduler on a very dense network,** or with a large `--search`. The spanning tree takes about 3 seconds on a
  complete graph of 100 nodes, and half a minute on one of 300, or on a star of 5,000.
- **Many steps that each stir much of a large network:** simultaneous steps in which most nodes move, or single moves where
  nodes have hundreds of neighbors.

## The language
Declare each name before it's used. Line breaks don't matter, and `#` starts a comment.

| Declaration | Meaning |
|-|-|
| `const K = N + 1` | A number, which `--set K=3` can replace. |
| `var x: 0..K-1` | A variable that every node has. Ranges include both ends. |
| `var awake: bool`, `var role: {leader, follower}` | A truth value, or one of some names. |
| `var partner: neighbor` | One of the node's neighbors, or `none`. |
| `def token = x != left.x` | A name for an expression. `n.token` is its value at node `n`. |
| `rule name: CONDITION -> x := 0, awake := true` | A node fires the first rule whose condition holds. All its assignments read the old values. |
| `healthy: CONDITION` | A description of the whole network, which may read any node. |

| Expression | Meaning |
|-|-|
| `x`, `id`, `degree`, `N` | The node's own variable, number and count of neighbors, and the count of all nodes. |
| `n.x`, `n.id`, `n.degree` | The same, at node `n`. |
| `self`, `root`, `none` | This node, node 0 and no node. Compare nodes with `==` and `!=`. |
| `left`, `right`, `parent` | Neighbors in a ring or a tree. The root's `parent` is `none`. |
| `+ - * / %`, `abs(a)`, `min(a, b)`, `max(a, b)` | Whole numbers. `/` rounds down, so `-1 % 5` is 4. |
| `== != < <= > >=`, `not`, `and`, `or`, `if C then A else B` | Logic, which works out only the side that it needs. |
| `all(n in SET: C)`, `any(...)`, `count(...)` | Tests a condition on each item. |
| `first(n in SET: C)` | The lowest item that passes. For nodes, it's `none` if there isn't one. |
| `sum(n in SET: A)`, `min(...)`, `max(...)` | Combines a number from each item. |

A SET is `neighbors`, `children`, `n.neighbors`, `n.children`, `nodes` or a range such as `0..degree`,
and may be followed by `where CONDITION`.

Comparisons can't be chained, so `1 < x < 4` and `a == b == c` are refused. Write `1 < x and x < 4`, or `(a == b) == c`.

A rule that could read past its node's neighbors, as `left.left.x`, `root.x` and `nodes` do, is refused
before anything runs, even if it does so through a `def`. A value outside a variable's declaration, a division by
zero, an overflow, a read from `none`, and a `min`, `max` or `first` number with nothing to choose from
stop the run, and show the line, the state and the run's seed.

## What's proved, checked and tested
The proofs are about runs that finish, and don't stop with a mistake in the rules. That a run never crashes,
and stops with a mistake only if there's one, is only tested. No proof limits how long a run takes.
`stet prove --list-claims` lists the claims.

**Proved, of a move:**
- A rule that's accepted never asks for a variable of a node beyond its neighbors. That covers every part of a rule
  and the definitions that it uses, on every network.
- A node's move, or the mistake that it meets, depends only on the values at that node and its neighbors.
- The move comes from the first rule whose condition holds, and there's none only if no condition holds. Each variable
  that the rule sets gets its expression's value in the old state, and the others are kept.
- After a step, each node that moved has the values that it worked out from the old state, and every other node is unchanged.
- A step runs the rules again only at the nodes that moved and their neighbors, and no other node's next move can have changed.

**Proved, of a run:**
- Every variable is inside its declaration at the start, whether that's scrambled, given or replayed, at each later step,
  and in each state that the unhelpful scheduler searches.
- Each step moves one node, or under the simultaneous scheduler all that can move. A seed gives every scheduler the same start.
  A replay takes just the turns that it's given.
- A run ends only if no node can move, the watch is over, it's unhealthy at or past the step limit, an unhealthy cycle
  has closed, or a replay has used all of its turns.
- If an unhelpful run has no trouble, and doesn't say that no order does worse, then the single run with the same seed, start
  and limits has none either, and takes no more moves to recover. After a complete search that's only tested, as is which
  mistakes stop an unhelpful run.
- The unhelpful scheduler searches at most ten times its `--search` limit of states, and five more each time that it's asked
  for a move, up to a total that's set for the network. That a run asks it at most once a step isn't proved.
- The recovery is the start of the last healthy stretch, and the relapses are exactly the steps from healthy to unhealthy.
- A run has a cycle to report exactly when an unhealthy state comes up twice, and it reports the first such cycle.
  The two steps that the report names have the same state, and the cycle is what the run did between them.
- A replay that finishes a cycle's turns is back in the state that it began in. Writing the `state:` and `turns:` lines,
  and reading them back, are only tested.
- A run's report has the true numbers of relapses, of moves until recovery, and of a cycle's moves and steps. If the network
  ends unhealthy, the report counts all of the moves, and never calls it recovered.
- `--trials` makes as many runs as were asked for. Its counts of complete searches, and of those that stopped early, agree with
  those runs' own reports. Whether a search really was complete is only tested, as are the seeds and the other counts.

**Proved, of `--every-start`:**
- It looks at each state that the declarations allow exactly once, and finds just the states that the scheduler could
  reach from there in one step. What it concludes from them is partly checked and partly tested, as below.

**Proved, of `--hide`:**
- It keeps just the variables that you didn't name, in their declared order. Printing them is only tested.
- It's refused exactly when a name isn't a variable, or no variable would be left.

**Checked every time, as it runs:**
- Each cycle is replayed before it's reported.
- The node that the unhelpful scheduler picks has to be able to move.
- Each start that must recover is checked against the states one step on. It's proved that no run from it with that kind
  of step then relapses, repeats an unhealthy state, gets stuck, or takes more moves or steps than the most that was found.
- Each start that's counted under a trouble is checked to be at it, or to have a step towards it. It's proved that some run
  from it then meets that trouble.
- A verdict's example is replayed from its state and turns, and has to be the cycle, the stuck state, the relapse
  or the recovery in the most moves that it's said to be.

**Only tested:**
- That the text of the rules means what this page says, including the values of expressions, that a chain of comparisons is
  refused, and that a rule which reads only nearby is accepted. Made-up rules are compared with a plain interpreter, on rings, trees and graphs.
  Long chains of definitions are compared with a table of their values and mistakes.
- That a network has the shape that was asked for, scrambling's odds, the schedulers' choices, and the unhelpful
  scheduler's "no order does worse".
- That `--every-start` counts a start under *every* trouble that it can meet, and that "at most" is no higher than it need be.
  So are the verdict "Self-stabilizing" itself, adding up and printing the counts, the limit on starts, the order of states,
  and the choice of example and of mistake.
  Its reports and their replays are compared with a plain model, on made-up algorithms of up to three nodes.
- That `--hide` changes nothing else. The reports of made-up algorithms are made again with each variable hidden,
  and have to match with just that variable crossed out, and with the same exit code and `state:` line.
- The options, the exit code, the timeline, the rest of the report's words, the rest of `--trials`, printing, speed,
  and that `--replay` reads and accepts a report, and says when its heading differs.
  The command's timelines, reports and exit codes are compared with a plain model on made-up algorithms.
  Those have pointers, every kind of network up to four nodes, and searches that finish or are cut short.
