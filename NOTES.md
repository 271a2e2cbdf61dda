# Notes

## Open questions about the spec
None.

## Rules that must always hold
1. The tree at a position is the one that I gave, whether the cursor arrived from the left, from the right or by jumping.
2. An animal carries a mutation exactly when it descends from that branch and no later mutation there replaced it.
3. A pair's average distance is the exact average over the trees, each counted by its length. It's rounded once, to the nearest float.
4. Each parent link is stored once with its whole span. A slide or a jump leaves alone each link whose span covers both trees. The one exception is a jump past so many changes that writing the tree whole is less work. A slide has no exception. This is about a tree's links and lists of children, and not what's kept for carriers.
5. Input that isn't a family tree is refused: nobody has two parents at one position, or is their own ancestor.
6. A separate program can add the package and run the first example, just as README.md shows.
7. A node's children are the ones that I gave, in rising order, however the cursor got to the tree. After `keep_children()`, they cost about as much as there are children, whatever the size of the tree.
8. Cutting changes no answer about the kept animals at the kept positions. Two of them have the same most recent common ancestor as before, or none as before. Each carries the same mutations, apart from any that a minimum left out, and never gains one. That comes before the minimum, so a rare mutation stays where it replaced one that stays. A pair's distance is the exact average over just those positions.
9. A cut holds nothing needless: every node in a tree that isn't a kept animal has at least two children there, and every mutation has a carrier.
10. Every rule that holds of an ancestry holds of a cut.
11. A cut never loses a mutation at a kept position if at least the minimum number of kept animals carry it.
12. The minimum changes no node, tree or distance of the cut.
13. A cut that isn't refused never crashes, however large the study's length, positions or ages.
14. A mutation's carriers are the same whatever the order in which I ask for them, and a study's trees are the same whatever the order in which I add them.

## Other rules
- At one position, a mutation on a lower branch is later than one above it, and on the same branch the one that was added last is later.
- A pair's distance is the time back to their most recent common ancestor, as the mean of the two animals' own times. Each position of the chromosome counts equally.
- A stretch on which a pair has no common ancestor is left out of their average, and the length that was counted is reported beside it. With no such length there's no average.
- The links are kept in their order of arrival, so that order needs only a packed offset for each tree. The order of departure is a packed list of link numbers, with offsets of its own.
- A mutation on a root is inherited by all below it, and one on a node with no animal at or below it has no carriers. Neither is refused.
- Trees and links whose spans overlap are combined. They're refused only if a child would have two parents, and that's found by `finish`, which names the leftmost such position and one child that has two there. If several do, it may name any of them.
- Neighboring stretches with the same links are one tree, and a stretch with no links is a tree too.
- Every list of nodes, and a tree's list of pairs, is in rising order, so no answer shows which way a cursor came.
- A node counts as its own ancestor. So an animal carries a mutation on its own branch, and its distance to itself is 0.
- A jump may take time for the most nodes that are ever in use at once, so long as README.md says so.
- A cut's animals and regions come in any order, and may repeat, touch or overlap. An empty list keeps nothing. A node that isn't an animal is refused and named, and so is a region that's empty, reversed or off the chromosome, and a minimum below 1. If there are several, it's the first such node, or else the first such region, or else the minimum.
- A cut has the original's length and positions, and no links or mutations outside its regions. At a kept position a node stays if it's a kept animal, or if two or more of its children have one at or below them. Its parent is its nearest ancestor that stays there.
- A cut's nodes are the kept animals and the nodes that stay somewhere, with their ages and in their order, numbered from 0. Only the kept animals are animals.
- A cut's minimum number of carriers is 1 unless it's given, and may be more than the kept animals. Only kept animals count, each once. It doesn't apply to a later cut of that cut.
- A mutation stays in a cut exactly when its position is kept, a kept animal carries it, and either it or one above it at that position has at least the minimum number of carriers. It's put on the nearest node at or below its own that stays there. Mutations keep their order, and are numbered from 0.
- A cut says which node or mutation each of its own was, and what became of each of the original's. For a cut of a cut, the original is the first cut. Asking this of an ancestry that isn't a cut is a caller's bug.
- An animal is its own ancestor outside a cut's regions too, so its `joined_length` with itself is still the whole length.
- A cut doesn't read every tree whole, and a narrow one costs about what its regions hold, after a jump to reach them. That holds with a minimum too.
- A stretch with no links costs the distances no more than reading the links that end and start at it, in a cut or in any other study.
- Going tree by tree, ancestors who left no animal add little to the cost of a cursor's carriers.
