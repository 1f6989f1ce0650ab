# settle

`settle` is a command for students of distributed systems, who can use it to try out self-stabilizing algorithms.
An algorithm is *self-stabilizing* if, whatever state its network starts in, the network becomes healthy by itself and
then stays healthy. So it recovers from any corruption without a reset, although each node sees only its neighbors.

You write the rules that each node follows, and say what a healthy network looks like. `settle` scrambles a ring, a tree
or your own graph, runs the rules, and reports how many moves the recovery took, or what went wrong. On a small network,
it can also check every start and give a verdict.

## A first run
These are the rules of Dijkstra's token ring, from examples/token-ring.rules:

    const K = N + 1
    var x: 0..K-1
    def token = if id == 0 then x == left.x else x != left.x
    rule bump: id == 0 and token -> x := (x + 1) % K
    rule copy: id != 0 and token -> x := left.x
    healthy: count(n in nodes: n.token) == 1

Each node holds a number `x`, and the network is healthy when exactly one node has a token. Build the command from this
folder, and put it on your PATH:

    stet build -o tmp/settle
    export PATH="$PWD/tmp:$PATH"

Then watch a scrambled ring of six nodes recover:

    $ settle examples/token-ring.rules --ring 6 --seed 3
    On a ring of 6 nodes, K=7, single scheduler, seed 3

    Each node shows its x. A node in [ ] moves, and one in ( ) could but waits.
    node   0   1   2   3   4   5
       0   4   4  (1) [3] (2)  2   unhealthy  copy
       1   4   4  (1)  1  [2]  2   unhealthy  copy
       2   4   4  (1)  1   1  [2]  unhealthy  copy
       3   4   4  [1]  1   1   1   healthy    copy
       4   4   4   4  [1]  1   1   healthy    copy
       5   4   4   4   4  [1]  1   healthy    copy
       6   4   4   4   4   4  [1]  healthy    copy
     ...

    Recovered after 3 moves, and stayed healthy for the 1,000 steps watched.
    No relapses.

Each row is a step, and ends with the rule that fires next. A *move* is one node firing one rule. A run has *recovered*
at the point after which it stays healthy, and a *relapse* is a step from a healthy state to an unhealthy one. A run has
*trouble* if it relapses, goes round an unhealthy cycle, gets stuck while it's unhealthy, or reaches its step limit.

A recovered run is watched for 1,000 more steps on any network, which is evidence and not proof that it stays healthy.
A later relapse is missed unless you raise `--watch`.

The exit code is 0 if the run had no trouble, and 1 if it had any. It's 2 for a mistake in the options, the files or the
rules, and 3 if the output couldn't be written.

With too few values of `x`, the ring can fail. These commands try 100 starts, save the report of one that never recovers,
and replay its cycle:

    settle examples/token-ring.rules --ring 5 --set K=3 --scheduler unhelpful --trials 100 --seed 1
    settle examples/token-ring.rules --ring 5 --set K=3 --scheduler unhelpful --seed 4 > tmp/report
    settle examples/token-ring.rules --ring 5 --set K=3 --replay tmp/report

examples/ also has coloring, matching, a spanning tree, an independent set and a census that relapses. `settle --help`
lists all of the options.

    settle examples/coloring.rules --ring 6 --scheduler simultaneous --seed 3
    settle examples/matching.rules --graph examples/petersen.graph

## Networks and schedulers
| Option | Network |
|-|-|
| `--ring N` | Nodes 0 to N-1 in a circle. Node 0's `left` is node N-1. |
| `--tree N` | A balanced binary tree under node 0. `--branches K` gives each node K children, so 1 makes a line. |
| `--graph FILE` | Each line has a node's number, and then any of its neighbors. Number nodes from 0, with no gaps. |

`--ring` and `--tree` take at most 10,000,000 nodes, and `--graph` has no limit. A smaller network can still
exhaust memory, which stops the command with exit code 102.

| `--scheduler` | At each step |
|-|-|
| `single` (default) | One node moves, chosen at random from those that can. |
| `simultaneous` | Every node that can move does, and all of them read the old state. |
| `unhelpful` | One node moves, chosen by searching ahead for a deadlock or an unhealthy cycle, or failing that a relapse, or else the slowest recovery. |

When the unhelpful scheduler's search covers every reachable state and finds no trouble, the report says that no order of
single moves from that start does worse. Of the runs with no trouble, a summary of `--trials` counts those whose search
was complete, and those whose search stopped early.

The unhelpful scheduler never does less harm than chance, in any trial and with any `--search`. If a short search does less
harm than the single run with the same seed, start and limits, the report shows that run's moves instead. A mistake in the
rules can still stop it with exit code 2, and NOTES.md says when.

## The language
Declare each name before it's used. Line breaks don't matter, and `#` starts a comment.

| Declaration | Meaning |
|-|-|
| `const K = N + 1` | A number, which `--set K=3` can replace. |
| `var x: 0..K-1` | A variable that every node has. Ranges include both ends. |
| `var awake: bool`, `var role: {leader, follower}` | A truth value, or one of some names. |
| `var partner: neighbor` | One of the node's neighbors, or `none`. |
| `def token = x != left.x` | A name for an expression. `n.token` is its value at node `n`. |
| `rule name: CONDITION -> x := 0, awake := true` | A node fires the first rule whose condition holds. All its assignments read the old values. |
| `healthy: CONDITION` | A description of the whole network, which may read any node. |

| Expression | Meaning |
|-|-|
| `x`, `id`, `degree`, `N` | The node's own variable, number and count of neighbors, and the count of all nodes. |
| `n.x`, `n.id`, `n.degree` | The same, at node `n`. |
| `self`, `root`, `none` | This node, node 0 and no node. Compare nodes with `==` and `!=`. |
| `left`, `right`, `parent` | Neighbors in a ring or a tree. The root's `parent` is `none`. |
| `+ - * / %`, `abs(a)`, `min(a, b)`, `max(a, b)` | Whole numbers. `/` rounds down, so `-1 % 5` is 4. |
| `== != < <= > >=`, `not`, `and`, `or`, `if C then A else B` | Logic, which works out only the side that it needs. |
| `all(n in SET: C)`, `any(...)`, `count(...)` | Tests a condition on each item. |
| `first(n in SET: C)` | The lowest item that passes. For nodes, it's `none` if there isn't one. |
| `sum(n in SET: A)`, `min(...)`, `max(...)` | Combines a number from each item. |

A SET is `neighbors`, `children`, `n.neighbors`, `n.children`, `nodes` or a range such as `0..degree`,
and may be followed by `where CONDITION`.

Comparisons can't be chained, so `1 < x < 4` and `a == b == c` are refused. Write `1 < x and x < 4`, or `(a == b) == c`.

A rule that could read past its node's neighbors, as `left.left.x`, `root.x` and `nodes` do, is refused
before anything runs, even if it does so through a `def`. A value outside a variable's declaration, a division by
zero, an overflow, a read from `none`, and a `min`, `max` or `first` number with nothing to choose from
stop the run, and show the line, the state and the run's seed.

## Choosing a start, and replaying a run
`--start 'x=2,0,1'` replaces the scramble. `--replay` reads a `state:` line and a `turns:` line, from a report
or from a file of your own, where each turn is a node's number or `all`.

A replay uses the network and constants on the command line. If the file's first line is the heading of a report
or a replay, and names others, this line comes under the replay's heading, or at the end of its error message:

    The report was made on a ring of 5 nodes, K=3, so this replay may differ.

A heading can't reveal changed rules, or different links among as many nodes, so a replay may differ without that line.
A summary of `--trials` isn't a report.

## Checking every start
Trials can miss a rare start that never recovers. `--every-start` checks every state that the declarations allow:

    $ settle examples/token-ring.rules --ring 5 --set K=3 --every-start --timeline off
    On a ring of 5 nodes, K=3, single scheduler, every start

    Not self-stabilizing on this network.

    243  checked
    216  must recover                     in at most 18 moves
      0  can relapse
     27  can go round an unhealthy cycle
      0  can get stuck

    Unhealthy cycle of 15 moves: step 15 has the same state as step 0.
    To replay it, give this report to --replay.
    state: x=0,0,2,1,0
    turns: 0 4 3 2 1 0 4 3 2 1 0 4 3 2 1

**A verdict covers only that network, those constants and that kind of step.** Under `single` and `unhelpful` alike,
the check considers every order of single moves, fair or not. Under `simultaneous`, all the nodes that can move do.

A start counts under each trouble that some run from it can meet, so it may be in several rows. Otherwise it must recover,
and "at most" is the most that any of those starts can take. The exit code is 0 if they all must recover, and 1 if not.
The report ends with one example: an unhealthy cycle, or failing that a stuck state, a relapse, or the slowest recovery.

More than 10,000,000 starts are refused, so use a smaller network or `--trials`. The token ring with `--ring 7` has
2,097,152 starts, and takes about 3 seconds and 200 MB. At the limit, a check of simple rules can take half a minute and 2 GB.
A mistake in the rules in any state stops the check. It ignores `--seed`, `--steps`, `--watch` and `--search`,
and refuses `--start`, `--trials` and `--replay`.

## Hiding a variable
`--hide NAME` leaves a variable out of the timeline and the `Last state:` line, in any kind of report. It can be repeated,
so long as one variable is left. The columns get narrower, so a larger network fits in a brief timeline.

    $ settle examples/spanning-tree.rules --ring 6 --scheduler simultaneous --seed 1 --hide next
    On a ring of 6 nodes, simultaneous scheduler, seed 1

    Each node shows its hops. A node in [ ] moves, and one in ( ) could but waits.
    node   0   1   2   3   4   5
       0  [4] [3] [4] [2] [4] [1]  unhealthy  repair
       1   0  [5] [3] [5] [2] [5]  unhealthy  repair
       2   0   1  [6] [3] [6]  1   unhealthy  repair
       3   0   1   2  [6]  2   1   unhealthy  repair
       4   0   1   2   3   2   1   healthy

    Recovered after 15 moves in 4 steps, and stayed healthy until no node could move.
    No relapses.

The run itself is the same, so a node that changes only a hidden variable is still shown moving.
**The `state:` line of a cycle or an example keeps every variable,** because `--replay` needs them all.
Messages about mistakes show them all too, and `--start` still needs them all.

## Limits
- **A verdict never tries the second of two rules that both hold.** A node always fires the first, in any run, since the
  scheduler chooses nodes and never rules. Textbooks often let the scheduler pick either rule, so an algorithm that's called
  self-stabilizing here may not be so in their sense.
- **A graph file has no weights and no line of counts.** Every number is taken for a node, so a file that has them may be read
  as another graph, with no warning. Check the number of nodes in the report's first line.
- **A chain of about 500 `else if` branches is refused as nested too deeply.** Split a longer one among several definitions.

## Which runs can be slow
A step runs the rules again only at the nodes that moved and their neighbors. So coloring a ring of a million nodes makes
100,000 single moves in about a second, and takes about 300 MB. These can still take minutes or more:
- **A `healthy` condition that visits every node,** as a `count` does, on a large network. It's worked out afresh at every step,
  so 100,000 steps on 10,000 nodes take most of a minute.
- **Long or nested folds.** Within one condition or assignment, a costly `def` is worked out once for each node, or just once
  if it never uses its own node. So give an inner fold a `def`, if it doesn't use the outer one's item. But nothing is kept
  for the next condition, assignment or step, so a number that never changes is quicker as a `const`.
- **The unhelpful scheduler on tens of thousands of nodes,** since each state that it searches is a copy of the whole network.
- **The unhelpful scheduler on a very dense network,** or with a large `--search`. The spanning tree takes about 3 seconds on a
  complete graph of 100 nodes, and half a minute on one of 300, or on a star of 5,000.
- **Many steps that each stir much of a large network:** simultaneous steps in which most nodes move, or single moves where
  nodes have hundreds of neighbors.

## What's proved, and what's only tested
The proofs cover every network and every set of rules, but only the runs that finish without meeting a mistake in the rules.
`stet prove --list-claims` lists the exact claims, including some smaller ones that this page leaves out.

**These are proved:**
- A node's move depends only on the values at that node and its neighbors, and comes from the first rule whose condition holds.
- Every move in a step reads the old state, and the nodes that don't move are unchanged.
- Every variable stays inside its declaration.
- The report of a run gives its true numbers of relapses and of moves until recovery, and never calls a network that ends
  unhealthy recovered.
- A run has a cycle to report exactly when an unhealthy state comes up twice. Taking that cycle's turns again ends in the same state.
- If an unhelpful run has no trouble, and doesn't say that no order does worse, then the single run with the same seed,
  start and limits has none either, and takes no more moves to recover.
- `--every-start` looks at each allowed state exactly once, and finds just the states that one step can lead to.

**These are checked every time, before a report is printed:**
- Each cycle and each verdict's example is replayed, and has to do what the report says.
- Each start that a verdict counts is checked against the states one step on. It's proved that this check is enough: a start that
  "must recover" does so within the most moves that were found, and one that's counted under a trouble can really meet it.

**These are only tested,** mostly by comparing made-up algorithms with plain models:
- The text of the rules means what this page says, and a network has the shape that was asked for.
- A run never crashes, and stops with a mistake only if there is one.
- The schedulers choose as described, and "no order of single moves does worse" is true when a report says it.
- A verdict's words and totals are right, it counts a start under every trouble that it can meet, and "at most" is no higher
  than it need be.
- The options, the exit codes, the timeline, most of the summary of trials, and the reading of a report by `--replay` work as described.
- `--hide` changes nothing but what's shown.
- Large runs finish in good time.
