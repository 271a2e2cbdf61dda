# Reviews

## 2027-01-09, at e42d385
Two bugs, and no wrong answer. Times are for four cores.

### Bugs
**1. The distances of a cut with many regions take minutes, where a second would do.**
- Input: the study from `tmp/bench simulate FILE 4000 200000`, whose length is 10,000,000. Cut it to all 4,000 animals, on the 2,000 regions `5000 * i..5000 * i + 2500`, and call `distances()` on the cut. A researcher who keeps just the genes, or masks the repeats, would do this.
- Right: about a second. The whole study's distances take 0.7 s, and the cut has half of its trees. A study that's built from just those regions, laid end to end, also takes 0.7 s, and gives the same mean for animals 0 and 1 (208269.2008608). README.md offers this as the way to average over regions, and gives no cost for their number.
- Seen: the cut takes 1.3 s, and its `distances()` takes **169 s**, in both of two runs. On README's 1,000 animals and 2 million trees it takes 0.3 s uncut, and 0.5 s, 1.7 s and 11 s with half of the chromosome kept in 100, 1,000 and 10,000 regions. One ladder of 1,000 animals takes 2 ms uncut, and 16 s in 1,000 regions.

**2. A cut with a minimum panics if the chromosome is longer than 2^56.**
- Input:
  ```stet
  var builder = Builder((1 << 56) + 1)
  animal = builder.add_animal()
  cut = builder.finish().cut([animal], min_carriers: 2)
  ```
- Right: a cut with one node and no mutations, as there is for a length of `1 << 56`, or with no minimum. README.md sets no limit on the length, the other calls work up to `Int.max_value()`, and cut.tests has "the largest ages and positions can be cut". No real chromosome is that long, but someone who scales fractional positions up to whole numbers could choose 2^62.
- Seen: the program stops with `Where at ancestry.stet:292 (not a valid Size)`. Lengths of 2^62 and 2^63 - 1 do the same.

### For the owner to decide
- **A minimum can leave a rare mutation in.** This is NOTES.md's open question. Take C→P, D→P, P→R and A→R, with one mutation on R and one on A, both at 50. A cut to A, C and D with a minimum of 2 keeps both, though only A carries the second. The ticket says that it's left out. README.md warns of this, but a caller who needs every mutation to meet the minimum still has to count carriers.
- **"For many mutations, use a cursor" is good advice only in order of position.** I added the 200,000 mutations of bug 1's study branch by branch. Asking a cursor for their carriers by number took 33 s, `Ancestry.carriers` took 8.6 s, and a cursor going tree by tree took 0.14 s. Neither that advice nor the comment on `Ancestry.carriers` mentions order.
- **A long line of dropped ancestors slows a cut,** as README.md says. With 10,000 of them above a link that changes in each of 200,000 trees, a cut to two animals takes 12.5 s, though their distance takes 13 ms. A whole pedigree of 200 animals and 2,000 generations was cut in 0.15 s, so this may never matter.

### What I tried
- A separate program added the package, and I compared its answers with a model in Python, on about 60,000 random studies of up to 20,000 nodes and 2,500 trees. That covered links, cursor moves, roots, children, common ancestors, carriers, distances to the last bit, cuts, cuts of cuts, minimums and matching up.
- Those studies had tied ages, animals as ancestors, several roots, gaps, no nodes, many mutations at one position, shuffled and repeated input, and ages and lengths up to 2^63 - 1. Minimums above 1 could only be compared on lengths up to 2^56, because of bug 2.
- A few refusals by hand, and the times of README's study, a star of a million animals, and a ladder of 200,000 with all its mutations at two positions.
