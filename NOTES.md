# Notes

## Open questions about the spec
None.

## Rules that must always hold
1. The tree at a position is the one that was given, with each node's children in rising order. No tree and no list of carriers depends on the order in which the trees were added, on whether a cursor came from the left, from the right or by jumping, or on the order of the questions.
2. An animal carries a mutation exactly when it descends from that branch and no later mutation there replaced it.
3. A pair's average distance is the exact average over the trees, each counted by its length. It's rounded once, to the nearest float.
4. Each parent link is stored once with its whole span. A slide leaves alone each link whose span covers both trees. So does a jump, unless it passes so many changes that writing the tree whole is less work. This is about a tree's links and lists of children, and not what's kept for carriers.
5. After `keep_children()`, a node's children cost about as much as there are children, whatever the size of the tree.
6. Input that isn't a family tree is refused: nobody has two parents at one position, or is their own ancestor.
7. Cutting changes no answer about the kept animals at the kept positions. Two of them have the same most recent common ancestor as before, or none as before, and their distance is the exact average over just those positions. Each carries the same mutations, apart from any that a minimum left out, and never gains one.
8. A minimum changes no node, tree or distance of a cut, and never loses a mutation at a kept position that at least that many kept animals carry. Rule 7 outranks it, so a rare mutation stays where it replaced one that stays.
9. A cut holds nothing needless: every node in a tree that isn't a kept animal has at least two children there, and every mutation has a carrier.
10. A cut that isn't refused never crashes, however large the study's length, positions or ages, and every rule that holds of an ancestry holds of it.
11. A separate program can add the package and run the first example, just as README.md shows.

## Other rules
- A node counts as its own ancestor. So an animal carries a mutation on its own branch, and its distance to itself is 0. Its `joined_length` with itself is the whole length, even in a cut to some regions.
- A mutation on a root is inherited by all below it, and one on a node with no animal at or below it has no carriers. Neither is refused.
- Trees and links whose spans overlap are combined. If several children have two parents at the leftmost bad position, `finish` may name any of them.
- A stretch with no links counts as a tree.
- Every list of nodes, and a tree's list of pairs, is in rising order.
