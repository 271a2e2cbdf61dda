# Notes

## Open questions about the spec
- **Does rule 4 cover the sets of animals that a cursor keeps for `carriers`?** We take it to be about the tree's links, and the lists of children. A move doesn't touch those sets. The next call of `carriers` brings them up to date, and makes them afresh if many links have changed, even after one slide. The alternative is always to change them link by link. That was 7 times as fast on a flat tree with 1,100 changes, but 10 times as slow on one that was 4,000 links deep.
- **Should a jump cost only as much as its own tree?** The spec doesn't say. Today it costs as much as the most nodes in use at once, which is far more if many ancestors leave and come back, and `pairs()` costs as much as the largest tree nearby. README.md has the times. The alternative is to let a node change slots, and to add checkpoints where trees shrink, which means reworking how the links are stored.

## Rules that must always hold
1. The tree at a position is the one that I gave, whether the cursor arrived from the left, from the right or by jumping.
2. An animal carries a mutation exactly when it descends from that branch and no later mutation there replaced it.
3. A pair's average distance is the exact average over the trees, each counted by its length. It's rounded once, to the nearest float.
4. Each parent link is stored once with its whole span. A slide or a jump leaves alone each link whose span covers both trees. The one exception is a jump past so many changes that writing the tree whole is less work. A slide has no exception.
5. Input that isn't a family tree is refused: nobody has two parents at one position, or is their own ancestor.
6. A separate program can add the package and run the first example, just as README.md shows.
7. A node's children are the ones that I gave, in rising order, however the cursor got to the tree. After `keep_children()`, they cost about as much as there are children, whatever the size of the tree.

## Other rules
- At one position, a mutation on a lower branch is later than one above it, and on the same branch the one that was added last is later.
- A pair's distance is the time back to their most recent common ancestor, as the mean of the two animals' own times. Each position of the chromosome counts equally.
- A stretch on which a pair has no common ancestor is left out of their average, and the length that was counted is reported beside it. With no such length there's no average.
- The links are kept in their order of arrival, so that order needs only a packed offset for each tree. The order of departure is a packed list of link numbers, with offsets of its own.
- A mutation on a root is inherited by all below it, and one on a node with no animal at or below it has no carriers. Neither is refused.
- Trees and links whose spans overlap are combined. They're refused only if a child would have two parents, and that's found by `finish`, which names the leftmost such position and one child that has two there. If several do, it may name any of them.
- Neighboring stretches with the same links are one tree, and a stretch with no links is a tree too.
- Every list of nodes, and a tree's list of pairs, is in rising order, so no answer shows which way a cursor came.
- A node counts as its own ancestor. So an animal carries a mutation on its own branch, and its distance to itself is 0.
