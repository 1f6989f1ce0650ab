# Reviews

## 2027-01-09, at 64256ab
No wrong answer, lost data or panic was found. There are two bugs, and both are about speed.

### What was tried
- 9,521 made-up algorithms on graphs of 1 to 5 nodes, against a brute force that was written for this review. It agreed with
  the counts and most moves of `--every-start`, the outcomes of simultaneous and unhelpful runs, and the exit codes.
  Each replayed cycle closed, and each example gave its verdict's exit code. Some of those runs had `--hide` or a tiny `--search`.
- The ends of 64-bit numbers and of the options, expressions of a million terms, the deepest nesting, and 10,000,000 starts.
- Names that resemble a report's words (`state`, `turns`, `scheduler`), a replay piped into a replay, a rules file and a report
  that were cut short, an empty graph, CR LF, and a full disk.
- Each of the examples under the unhelpful scheduler, on some of: long rings, wide trees, grids, stars and complete graphs.

### Bugs
Times are from `stet build`, with up to four runs at once on four cores.

**1. The unhelpful scheduler takes many minutes on a star or a complete graph of 100 to 200 nodes.**

    seq 0 198 | sed 's/$/ 199/' > tmp/star.graph
    settle examples/spanning-tree.rules --graph tmp/star.graph --scheduler unhelpful --seed 1

    for i in $(seq 0 98); do seq -s ' ' $i 99; done > tmp/complete.graph
    settle examples/spanning-tree.rules --graph tmp/complete.graph --scheduler unhelpful --seed 1

- Right: a report in seconds. These are textbook networks, the example is for "any connected network", and NOTES.md says
  that the search is made smaller on denser ones. The single scheduler takes 0.2 s on the star, and 1 s on the complete graph.
  The unhelpful one takes 0.3 s on `--tree 200`, and 0.1 s on the same star with node 0 as its hub (`--tree 200 --branches 199`).
- Seen: the star had printed nothing when it was stopped after 20 minutes. A star of 100 took 33 s. The complete graph took
  309 s for a run of 312 moves, though its searches were limited to 10 states.

**2. The default scheduler takes 17 minutes to make 100,000 moves on a ring of a million nodes.**

    settle examples/coloring.rules --ring 1000000 --seed 1

- Right: a report in seconds. README.md offers this very case ("Coloring a ring of a million nodes takes about 300 MB"),
  and allows rings ten times as large. A move here concerns three nodes. A short Python script makes 100,000 such moves
  on that ring in under a second, and `--scheduler simultaneous` makes 4,292,356 in 4 s.
- Seen: nothing for 1,012 s, and then "Not recovered after 100,000 moves, when the run reached its step limit."
  It isn't the cost of `healthy` that README.md warns of. With `healthy: false` and `--steps 2000`, rings of 10,000, 100,000
  and 1,000,000 take 0.2, 1.4 and 19 s.

### For the owner to decide
Each of these was seen. None is counted as a bug, since it's documented or could fairly be wanted.
- **`--hide` leaves the variable in the `state:` line,** though its ticket says to leave it out of any state that a report writes.
  `examples/spanning-tree.rules --ring 3 --every-start --hide next` prints `state: hops=3,0,0 next=none,none,none`.
  This is the open question in NOTES.md.
- **A relapse after the watch gives exit code 0,** even if it's certain. With `--tree 1 --start x=1 --scheduler simultaneous`,
  `var x: 0..1499  rule r: true -> x := (x + 1) % 1500  healthy: root.x != 0` gets "No relapses."
- **A replay with other links or rules gives no hint of that.** Save the report of `examples/coloring.rules --tree 4 --branches 1
  --every-start`, and replay it without `--branches 1`. It says only "node 2 can't move at step 2".
- **A verdict never tries the second of two rules that both hold.** With `--tree 1 --every-start`,
  `var x: 0..1  rule a: true -> x := 0  rule b: true -> x := 1  healthy: root.x == 0` is "Self-stabilizing". Textbooks usually
  let the scheduler pick either rule, and README.md's list of what a verdict covers doesn't mention the difference.
- **Chained comparisons of truth values are accepted.** `left.b == b == right.b` means `(left.b == b) == right.b`, so it's false
  when all three are false. A student probably meant "all equal". The same chain of numbers is a mistake of type.
- **A list of weighted edges can pass for another graph.** The lines `0 1 5`, `1 2 3` and `2 4 1` run as "a tree of 6 nodes".

## 2027-01-09, at 382344b
A second review of the same code, where the first didn't look. No wrong count or verdict, lost data or panic was found.
There are two more bugs. The first review's two weren't tried again.

### What was tried
- 21,905 made-up algorithms on networks of 6 to 14 nodes, with few parentheses and with graph files that were shuffled and had
  repeated links, against an interpreter that was written for this review. It agreed with every row of 69,446 full timelines,
  with their findings and lines on unfairness, and with 17,200 summaries of trials, some past the last seed. All 9,175 cycles replayed.
  The mistakes that stopped 4,611 of the algorithms were real.
- The unhelpful scheduler against the single one, from the same starts, on each example at sizes that cut its search short.
- What the examples' comments promise, by `--every-start`: on every shape of graph up to 5 nodes (4 for the spanning tree), and
  for the token ring with K=N up to 7. They all held, as did README.md's time and memory on 8,388,608 starts with 23 nodes.
- The odds of starts and first moves over 5,400 seeds in a row. They were even, and one seed said nothing of the next.
- Files given through pipes and links, folders, Latin-1, UTF-16, odd spaces, closed streams, repeated options and a doubled report.
- Definitions that build on each other, long `else if` chains, and a variable with 5,000 names.

### Bugs
Times are from `stet build`, with up to four runs at once on four cores.

**1. On the census example, the unhelpful scheduler is more helpful than chance.**

    settle examples/census.rules --tree 1023 --trials 100 --seed 1
    settle examples/census.rules --tree 1023 --trials 100 --seed 1 --scheduler unhelpful

- Right: recoveries that are usually no quicker than those of random moves. SPEC.md asks for "deliberately unhelpful" scheduling,
  and README.md says that it looks for "the slowest recovery". A search that's cut short needn't find the worst order, but a
  student who compares these two would conclude that an adversary speeds the algorithm up.
- Seen: the single scheduler takes "4,511 to 5,778 moves, median 4,976", and the unhelpful one "3,061 to 4,084 moves, median 3,070".
  Its slowest run is quicker than the quickest random one. From the same start, it's the quicker for 72 of seeds 1 to 100 on
  `--tree 31`, 92 on `--tree 63`, and all 100 on `--tree 255`.
- The report does say "A worse order of moves may exist", and points to `--search`, but that doesn't help. On `--tree 255 --seed 1`,
  single takes 1,143 moves, unhelpful 770, and unhelpful with `--search 100000` 771. The other examples were slower under it, on rings.

**2. A `healthy` condition that uses definitions can take minutes, even on a ring of 30 nodes.**

This checks `hops` against the true distance from node 0. The language has no recursion, so it takes a `def` for each hop.

    { echo 'var hops: 0..N  def d0 = if id == 0 then 0 else N'
      for i in $(seq 15); do echo "def d$i = min(d$((i-1)), 1 + min(n in neighbors: n.d$((i-1))))"; done
      echo 'def want = if id == 0 then 0 else min(1 + min(n in neighbors: n.hops), N)'
      echo 'rule repair: hops != want -> hops := want  healthy: all(n in nodes: n.hops == n.d15)'; } > tmp/distance.rules
    settle tmp/distance.rules --ring 30 --seed 1 --timeline off

- Right: a report at once. The distances are 16 definitions at 30 nodes, and none reads a variable.
  With `min(n.id, N - n.id)` for `n.d15`, which is the same on a ring, the same report takes 0.001 s.
- Seen: 318 s for a run of 102 moves. With 10 hops on a ring of 20 it takes 0.5 s, and with 12 on a ring of 24, 8 s.

One definition is enough on a larger network. Save this as tmp/clock.rules:

    var clock: 0..999999
    def latest = max(n in nodes: n.clock)
    rule tick: true -> clock := (max(clock, max(n in neighbors: n.clock)) + 1) % 1000000
    healthy: all(n in nodes: n.clock == latest)

    settle tmp/clock.rules --tree 5000 --scheduler simultaneous --seed 1 --timeline off

- Right: about a second, since `latest` is one number in each state. With `root.clock` for it, the same report takes 0.5 s.
- Seen: 244 s for 1,017 steps. README.md warns that `healthy` is worked out at each step, but its figure is under a minute
  for a hundred times the steps on twice the nodes.

### For the owner to decide
Each of these was seen. None is counted as a bug, since it's documented or could fairly be wanted.
- **An unhelpful search that's cut short exits with 0, even from a start where chance finds a relapse.** Give examples/census.rules
  `healthy: root.total == N`, and run `--tree 255 --seed 6`. The single scheduler relapses at step 226 and exits with 1.
  The unhelpful one says "No relapses" and "A worse order of moves may exist". A script that reads the exit code sees a pass.
- **A graph file that begins with its counts of nodes and links can pass for another graph.** The lines `4 3`, `0 1`, `1 2`
  and `2 3` run as "a tree of 5 nodes".
- **A table of 600 `else if` branches is "nested too deeply",** and one of 400 is accepted. It has no parentheses,
  so by NOTES.md its limit would be 2,000.
