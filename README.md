# ancestry
The family tree of a group of animals changes a little from one stretch of chromosome to the next. This package stores millions of such trees as a succinct tree sequence: each parent link once, with its span and packed orders of arrival and departure. It gives the tree at any position, the carriers of a mutation, and each pair's average distance to a common ancestor.

Add it to a program with `stet add DIR lemurs/ancestry`, where DIR is this folder.

```stet
import lemurs/ancestry { Builder }

fn main() {
  var builder = Builder(1000)  // The positions are 0..1000.
  aina = builder.add_animal()
  bako = builder.add_animal()
  recent = builder.add_ancestor(20)  // This one was born 20 generations ago.
  ancient = builder.add_ancestor(200)
  builder.add_tree(0, 750, [(aina, recent), (bako, recent)])  // Each pair is (child, parent).
  builder.add_tree(750, 1000, [(aina, recent), (recent, ancient), (bako, ancient)])
  mutation = builder.add_mutation(800, recent)
  trees = builder.finish()

  var cursor = trees.tree_at(900)
  Console.print("{cursor.common_ancestor(aina, bako) == ancient}")  // true
  Console.print("{cursor.carriers(mutation) == [aina]}")  // true
  if trees.distances().mean(aina, bako) is some(mean) { Console.print("{mean}") }  // 65
}
```

To walk down trees, call `keep_children()` on the cursor first. From then on, wherever it moves, a node's children cost about as much as there are children. Without that call the answers are the same, but each `children` may read the whole tree.

```stet
var cursor = trees.first_tree()
cursor.keep_children()
loop {
  var waiting = cursor.roots()
  while waiting.pop() is some(node) { waiting.extend(cursor.children(node)) }
  if not cursor.next() { break }
}
```

demo/main.stet is a longer example. Build and run it with `stet build demo/main.stet -o tmp/demo && tmp/demo`.

## Calls
| On | Call | What it does |
|-|-|-|
| `Builder` | `add_animal(age = 0)`, `add_ancestor(age)` | Adds a node, and returns it. |
| | `add_tree(left, right, pairs)`, `add_link(link)` | Adds a whole tree or one link, in any order. |
| | `add_mutation(position, node)` | Adds a mutation on the branch above a node, and returns it. |
| | `finish()` | Packs it all into an `Ancestry`. |
| `Ancestry` | `first_tree()`, `last_tree()`, `tree_at(position)` | Makes a `Cursor`. |
| | `carriers(mutation)` | Returns the animals that carry it. For many mutations, use a cursor. |
| | `distances()`, `distances_among(nodes)` | Makes the `Distances` of all pairs of animals, or of some nodes. |
| | `length`, `animals`, `links()`, `age(node)`, `is_animal(node)`, `place(mutation)` | Read back what was added. |
| | `tree_count()`, `link_count()`, `node_count()`, `mutation_count()`, `byte_size()` | Say how large it is. |
| `Cursor` | `next()`, `previous()`, `seek(position)` | Moves, by changing only the links that differ. A far jump may write the tree whole if that's less work, and doesn't visit the trees between. |
| | `index`, `left()`, `right()`, `pairs()`, `roots()`, `mutations()` | Describe the tree that it's on. `roots()` lists only those with an animal at or below them. |
| | `parent(node)`, `children(node)`, `common_ancestor(a, b)` | Follow that tree's links. |
| | `keep_children()` | Makes `children` quick from now on, and moves slower. |
| | `carriers(mutation)` | Moves to the mutation's tree, and returns its carriers. |
| `Distances` | `mean(a, b)` | The time back to the pair's most recent common ancestor, averaged over the positions where they have one. |
| | `joined_length(a, b)` | How many such positions there are. |
| | `has(node)` | Whether it's one of the nodes that these were made for. The other two calls panic for any that isn't. |

- Positions and ages are whole numbers from 0, and a span includes `left` but not `right`. Scale fractional ages to a finer unit first. There can be 2^32 - 1 nodes.
- A node stands for one copy of the chromosome, so add an animal twice to follow both of its copies.
- A parent has to be older than its child. A tree may have several roots, or no links at all, and an animal may be another's ancestor.
- If one branch has several mutations at one position, add them oldest first.
- Bad input fails with a `Refusal`, and a bad position to look at with `OffChromosome`. Asking about a node or a mutation that doesn't exist is a caller's bug, and panics.

## Speed
These are for 2 million simulated trees, with 7 million links and 2 million mutations, on a shared machine with four cores. To repeat them:

```sh
stet build bench/main.stet -o tmp/bench
tmp/bench simulate tmp/study 1000 2000000
tmp/bench time tmp/study
```

| | 100 animals | 1,000 animals |
|-|-:|-:|
| Size of the `Ancestry` | 134 MB | 145 MB |
| Peak memory, over all of these | 190 MB | 215 MB |
| Adding everything, and `finish()` | 0.55 s | 0.55 s |
| A step, and a pair's common ancestor | 70 ns | 75 ns |
| A jump to a random position | 4 µs | 19 µs |
| A new cursor's whole tree | 7 µs | 43 µs |
| `Ancestry.carriers` of one mutation | 7 µs | 31 µs |
| The carriers of every mutation, in order | 0.33 s | 0.53 s |
| The distances of all pairs | 0.17 s | 0.69 s |

- `finish` and the distances use several threads. So does a cursor that's asked for the carriers of thousands of mutations in order, since it then works ahead. On one core, the 1,000 animals take 5.3 s in all instead of 2.3.
- After `keep_children()`, walking down a tree takes about 17 ns a node, which `tmp/bench walk FILE` measures on every tree of a study. Starting from `roots()`, as the example does, about doubles that. With 1,000 animals, a step then takes about 1.6 times as long, and a far jump 3 times.
- A cursor is fastest with up to 4,096 animals, and up to about 14,000 nodes in use at a time. A node is in use from its first link to its last. Past either size, it always keeps children, and finds carriers by walking down the tree.
- A far jump, a new cursor and `Ancestry.carriers` can take time for the most nodes that are ever in use at once, and `pairs()` for the largest tree nearby, however small their own tree is. If a million ancestors each come back far along the chromosome, a jump takes 0.5 ms and a new cursor 2.5 ms, even with two links to a tree. Slides aren't affected in that way.
- Adding links is quicker if the ancestors were added roughly in order of age.
- The distances' memory grows with the square of the number of nodes, so for tens of thousands of animals, use `distances_among`. The result is 16 to 32 bytes a pair while the oldest age times the length is below 2^63. Past that, memory and time grow with the ages' digits, so don't use a finer unit than you need.

## How it works
- **Building.** Links are dealt into bins by position (link_pile.stet), and then sorted, joined (placer.stet) and packed (arrivals.stet, departures.stet).
- **Slots.** Links name small slots that nodes hold in turn (tenancy.stet), so a cursor's tree (tree.stet) fits in the cache. A jump finds its links from a checkpoint (checkpoints.stet). Lists of children are kept beside the tree (forest.stet).
- **Carriers.** A cursor keeps each slot's animals as bits (clades.stet).
- **Distances.** One sweep turns each tree into the next by moving subtrees (sweep.stet), and the moves' corrections are summed in batches (batch.stet, strips.stet).

## What's proved
The rules' words are in rules.stet, which calls none of the code that it judges. The rules that span several calls are in proved.stet, and the lemmas are in proofs/.

**What's accepted**
- A link or a tree is accepted exactly when its nodes exist, its span is a stretch of the chromosome, and each parent was given a greater age than its child. A mutation is accepted exactly when its node exists and its position is on the chromosome.
- Each `add_` call records just what it was given, and loses nothing. If it's refused, the Builder is unchanged.
- `finish` fails exactly when some child has two parents at one position. It names the leftmost such position, and a child that has two there.
- In every tree a parent is older than its child, so nobody is their own ancestor.

**What's stored**
- The packed links give just the trees that were given. No link is stored twice or left in pieces, and `links()` returns them in order of their left ends.
- `length`, `animals`, `age`, `is_animal` and `place` give back what was added.

**The tree at a position**
- A cursor's `parent`, `children` and `pairs` are the ones that were given, at every position from `left()` up to `right()`. That holds after any series of steps, jumps and calls of `carriers` or `keep_children`. The children are in rising order.
- `common_ancestor` is the most recent one in the trees that were given: the two nodes share just it and its ancestors. It's none only if they share none.
- Once `keep_children` has been called, a cursor has its lists of children wherever it goes. That this makes `children` quick is only tested.
- `seek` and `tree_at` succeed exactly for a position on the chromosome, and land on the tree that covers it. A `seek` that fails leaves the cursor as it was.
- `next` and `previous` go to the adjoining tree, and stay only at the chromosome's end. `first_tree` and `last_tree` start at its ends.

**Carriers**
- `Ancestry.carriers` and `Cursor.carriers` list, in rising order, just the animals that descend from the mutation's branch and inherited no later mutation at that position. That holds for small trees and large, and when a cursor works ahead.
- No animal carries two mutations at one position.

**Where the proofs stop**
- They're about calls that return. It isn't proved that a call ends, or that it doesn't panic. Indexes and arithmetic that aren't proved safe are checked at run time, as is a caller's asking about a node or a mutation that doesn't exist.
- They trust the standard library's claims, such as those of its sorts, and that work on several threads gives what a plain loop would.

## What's only tested
Most tests compare the answers with a plain version, plain.tests, that keeps a whole tree for every position.
- Each pair's average distance is the plain one, and so is its `joined_length`. The sums are exact, and `mean` is the float nearest to the exact average.
- A cursor's `roots` and `mutations`.
- Neighboring stretches with the same links count as one tree.
- A step touches only the links that differ, and so does a jump past no more changes than the new tree has links. The tests plant wrong parents on the links that span both trees, and see that the move leaves them there. Just where writing a tree whole becomes less work was measured by hand.
- A far jump doesn't visit the trees between its ends.
- A separate program can add the package. test/readme.sh follows this page's command and first example, and test/importer.sh makes every call.
- Which `Refusal` a bad node, link or mutation gets, and the words of each.

The tests try both sides of the limits on small trees. test/scale.sh checks a sample of the answers in optimized code: on 2 million trees, on 1,000 animals, and on 4,200. test/walk.sh compares the time of walking down small trees and large. Other speeds, and memory, are only measured by hand.
