# Reviews

These describe the code as it was. Bugs 1 to 3 have since been fixed, and so have a cursor's carriers out of order and trees from right to left. A rare mutation that replaced one that stays is meant to stay.

## 2027-01-09, at e42d385
Two bugs, and no wrong answer. Times are for four cores.

### Bugs
**1. The distances of a cut with many regions take minutes, where a second would do.**
- Input: the study from `tmp/bench simulate FILE 4000 200000`, whose length is 10,000,000. Cut it to all 4,000 animals, on the 2,000 regions `5000 * i..5000 * i + 2500`, and call `distances()` on the cut. A researcher who keeps just the genes, or masks the repeats, would do this.
- Right: about a second. The whole study's distances take 0.7 s, and the cut has half of its trees. A study that's built from just those regions, laid end to end, also takes 0.7 s, and gives the same mean for animals 0 and 1 (208269.2008608). README.md offers this as the way to average over regions, and gives no cost for their number.
- Seen: the cut takes 1.3 s, and its `distances()` takes **169 s**, in both of two runs. On README's 1,000 animals and 2 million trees it takes 0.3 s uncut, and 0.5 s, 1.7 s and 11 s with half of the chromosome kept in 100, 1,000 and 10,000 regions. One ladder of 1,000 animals takes 2 ms uncut, and 16 s in 1,000 regions.

**2. A cut with a minimum panics if the chromosome is longer than 2^56.**
- Input:
  ```stet
  var builder = Builder((1 << 56) + 1)
  animal = builder.add_animal()
  cut = builder.finish().cut([animal], min_carriers: 2)
  ```
- Right: a cut with one node and no mutations, as there is for a length of `1 << 56`, or with no minimum. README.md sets no limit on the length, the other calls work up to `Int.max_value()`, and cut.tests has "the largest ages and positions can be cut". No real chromosome is that long, but someone who scales fractional positions up to whole numbers could choose 2^62.
- Seen: the program stops with `Where at ancestry.stet:292 (not a valid Size)`. Lengths of 2^62 and 2^63 - 1 do the same.

### For the owner to decide
- **A minimum can leave a rare mutation in.** This is NOTES.md's open question. Take C→P, D→P, P→R and A→R, with one mutation on R and one on A, both at 50. A cut to A, C and D with a minimum of 2 keeps both, though only A carries the second. The ticket says that it's left out. README.md warns of this, but a caller who needs every mutation to meet the minimum still has to count carriers.
- **"For many mutations, use a cursor" is good advice only in order of position.** I added the 200,000 mutations of bug 1's study branch by branch. Asking a cursor for their carriers by number took 33 s, `Ancestry.carriers` took 8.6 s, and a cursor going tree by tree took 0.14 s. Neither that advice nor the comment on `Ancestry.carriers` mentions order.
- **A long line of dropped ancestors slows a cut,** as README.md says. With 10,000 of them above a link that changes in each of 200,000 trees, a cut to two animals takes 12.5 s, though their distance takes 13 ms. A whole pedigree of 200 animals and 2,000 generations was cut in 0.15 s, so this may never matter.

### What I tried
- A separate program added the package, and I compared its answers with a model in Python, on about 60,000 random studies of up to 20,000 nodes and 2,500 trees. That covered links, cursor moves, roots, children, common ancestors, carriers, distances to the last bit, cuts, cuts of cuts, minimums and matching up.
- Those studies had tied ages, animals as ancestors, several roots, gaps, no nodes, many mutations at one position, shuffled and repeated input, and ages and lengths up to 2^63 - 1. Minimums above 1 could only be compared on lengths up to 2^56, because of bug 2.
- A few refusals by hand, and the times of README's study, a star of a million animals, and a ladder of 200,000 with all its mutations at two positions.

## 2027-01-09, second review, at fdf7880
One more bug, and no wrong answer. The code hasn't changed since the review above, so its two bugs are still open. Times are for four cores.

### Bugs
**3. The carriers of a whole pedigree's mutations take minutes, where a second would do.**
- Input: what a forward simulation records, if nobody prunes it. There are 200 animals and 5,000 generations, and each birth has one crossover and one mutation. That's 2 million links and 1 million mutations, so it's smaller than README.md's study. The carriers are asked for in the quickest way that README.md gives.
  ```stet
  (size, length) = (200, 100_000_000)
  var builder = Builder(length), rng = random.new(5)
  var children = List.filled_by(size, _ => builder.add_animal())
  for age in 1..=5000 {
    parents = List.filled_by(size, _ => builder.add_ancestor(age))
    for child in children {
      crossover = 1 + rng.below(length - 1)
      for (left, right) in [(0, crossover), (crossover, length)] {
        builder.add_link(Link { child, parent: parents[rng.below(size)], left, right })
      }
      _ = builder.add_mutation(rng.below(length), child)
    }
    children = parents
  }
  trees = builder.finish()
  var cursor = trees.first_tree(), total = 0
  loop {
    for mutation in cursor.mutations() { total += cursor.carriers(mutation).size }
    if not cursor.next() { break }
  }
  ```
- Right: about a second. Only 7,042 of the mutations have carriers, and `total` is 991,480. Making `trees.cut(trees.animals)`, asking that and matching up gives the same lists in 1.2 s in all, and `distances()` takes 0.6 s. README.md says that a cursor on large trees "finds carriers by walking down the tree", but gives no cost for that, and doesn't suggest a cut. Its only times for every mutation's carriers are under a second.
- Seen: the right lists, after **121 s** in the best of three runs, and 169 s in the worst. With 2,000 generations it takes 9 s, and with 4,000 it takes 92 s.

### For the owner to decide
- **Whole trees take little memory only if they're added from left to right.** README.md says "in any order", and gives no cost. I gave `add_tree` each of 200,000 simulated trees of 1,000 animals. The program's peak was 161 MB from left to right, and 4.7 GB from right to left, for the same links. At that rate README.md's 2 million trees would need about 47 GB, which I didn't try.
- **Long lines of dropped ancestors do slow the cut of a pedigree, if it's deep.** The review above thought that this might never matter. Cutting a pedigree like bug 3's to all its 100 animals takes 18 s with 20,000 generations, and 238 s with 50,000. Their distances take 1 s and 9 s.
- **Distances can be slow without a cut, too.** If each tree has ancestors of its own, as when trees are inferred window by window, 2,000 trees of 4,000 animals take 100 s. Mine all had the same shape, and differed only in their ages. README.md gives no cost for this. It's worth timing along with bug 1.
- **`roots()` is slow to ask of every tree.** On README.md's study of 1,000 animals that takes 75 s, though each tree has one root, and the carriers of every mutation take half a second. README.md only hints at this, where it times walking down.

### What I tried
- Larger studies than the review above compared. A separate program checked samples of the distances, carriers, cuts and minimums against a model of its own, on about 900 random studies with 3 to 4,400 animals and up to 70,000 trees. They had shuffled nodes and input, missing links, ancestors as animals, crowded positions, and lengths and ages up to nearly 2^63. Minimums above 1 were only tried on lengths up to 2^56, because of bug 2.
- The same checks, where the model could keep up, on pedigrees, stars, ladders, and trees that share no ancestor. The largest had 17 million nodes and 35 million links, and the distances were checked for up to 20,000 animals.
- Second parents planted in a study of 360,000 links. `finish` named the leftmost position each time.
- A caller's `stet test` and `stet release`, cuts of one study on several threads at once and on one core, a cursor copied while it worked ahead, and an empty cut of an empty cut. All worked.
- Each question about a node or a mutation that doesn't exist, in that release. Each panicked, as README.md says.
