# Reviews

## 2027-01-09, at 64256ab
No wrong answer, lost data or panic was found. There are two bugs, and both are about speed.

### What was tried
- 9,521 made-up algorithms on graphs of 1 to 5 nodes, against a brute force that was written for this review. It agreed with
  the counts and most moves of `--every-start`, the outcomes of simultaneous and unhelpful runs, and the exit codes.
  Each replayed cycle closed, and each example gave its verdict's exit code. Some of those runs had `--hide` or a tiny `--search`.
- The ends of 64-bit numbers and of the options, expressions of a million terms, the deepest nesting, and 10,000,000 starts.
- Names that resemble a report's words (`state`, `turns`, `scheduler`), a replay piped into a replay, a rules file and a report
  that were cut short, an empty graph, CR LF, and a full disk.
- Each of the examples under the unhelpful scheduler, on some of: long rings, wide trees, grids, stars and complete graphs.

### Bugs
Times are from `stet build`, with up to four runs at once on four cores.

**1. The unhelpful scheduler takes many minutes on a star or a complete graph of 100 to 200 nodes.**

    seq 0 198 | sed 's/$/ 199/' > tmp/star.graph
    settle examples/spanning-tree.rules --graph tmp/star.graph --scheduler unhelpful --seed 1

    for i in $(seq 0 98); do seq -s ' ' $i 99; done > tmp/complete.graph
    settle examples/spanning-tree.rules --graph tmp/complete.graph --scheduler unhelpful --seed 1

- Right: a report in seconds. These are textbook networks, the example is for "any connected network", and NOTES.md says
  that the search is made smaller on denser ones. The single scheduler takes 0.2 s on the star, and 1 s on the complete graph.
  The unhelpful one takes 0.3 s on `--tree 200`, and 0.1 s on the same star with node 0 as its hub (`--tree 200 --branches 199`).
- Seen: the star had printed nothing when it was stopped after 20 minutes. A star of 100 took 33 s. The complete graph took
  309 s for a run of 312 moves, though its searches were limited to 10 states.

**2. The default scheduler takes 17 minutes to make 100,000 moves on a ring of a million nodes.**

    settle examples/coloring.rules --ring 1000000 --seed 1

- Right: a report in seconds. README.md offers this very case ("Coloring a ring of a million nodes takes about 300 MB"),
  and allows rings ten times as large. A move here concerns three nodes. A short Python script makes 100,000 such moves
  on that ring in under a second, and `--scheduler simultaneous` makes 4,292,356 in 4 s.
- Seen: nothing for 1,012 s, and then "Not recovered after 100,000 moves, when the run reached its step limit."
  It isn't the cost of `healthy` that README.md warns of. With `healthy: false` and `--steps 2000`, rings of 10,000, 100,000
  and 1,000,000 take 0.2, 1.4 and 19 s.

### For the owner to decide
Each of these was seen. None is counted as a bug, since it's documented or could fairly be wanted.
- **`--hide` leaves the variable in the `state:` line,** though its ticket says to leave it out of any state that a report writes.
  `examples/spanning-tree.rules --ring 3 --every-start --hide next` prints `state: hops=3,0,0 next=none,none,none`.
  This is the open question in NOTES.md.
- **A relapse after the watch gives exit code 0,** even if it's certain. With `--tree 1 --start x=1 --scheduler simultaneous`,
  `var x: 0..1499  rule r: true -> x := (x + 1) % 1500  healthy: root.x != 0` gets "No relapses."
- **A replay with other links or rules gives no hint of that.** Save the report of `examples/coloring.rules --tree 4 --branches 1
  --every-start`, and replay it without `--branches 1`. It says only "node 2 can't move at step 2".
- **A verdict never tries the second of two rules that both hold.** With `--tree 1 --every-start`,
  `var x: 0..1  rule a: true -> x := 0  rule b: true -> x := 1  healthy: root.x == 0` is "Self-stabilizing". Textbooks usually
  let the scheduler pick either rule, and README.md's list of what a verdict covers doesn't mention the difference.
- **Chained comparisons of truth values are accepted.** `left.b == b == right.b` means `(left.b == b) == right.b`, so it's false
  when all three are false. A student probably meant "all equal". The same chain of numbers is a mistake of type.
- **A list of weighted edges can pass for another graph.** The lines `0 1 5`, `1 2 3` and `2 4 1` run as "a tree of 6 nodes".
