# ancestry
The family tree of a group of animals changes a little from one stretch of chromosome to the next. This package stores millions of such trees as a succinct tree sequence: each parent link once, with its span and packed orders of arrival and departure. It gives the tree at any position, the carriers of a mutation, and each pair's average distance to a common ancestor. A study can be cut down to some animals and some regions, and its rare mutations left out.

Add it to a program with `stet add DIR lemurs/ancestry`, where DIR is this folder.

```stet
import lemurs/ancestry { Builder }

fn main() {
  var builder = Builder(1000)  // The positions are 0..1000.
  aina = builder.add_animal()
  bako = builder.add_animal()
  recent = builder.add_ancestor(20)  // This one was born 20 generations ago.
  ancient = builder.add_ancestor(200)
  builder.add_tree(0, 750, [(aina, recent), (bako, recent)])  // Each pair is (child, parent).
  builder.add_tree(750, 1000, [(aina, recent), (recent, ancient), (bako, ancient)])
  mutation = builder.add_mutation(800, recent)
  trees = builder.finish()

  var cursor = trees.tree_at(900)
  Console.print("{cursor.common_ancestor(aina, bako) == ancient}")  // true
  Console.print("{cursor.carriers(mutation) == [aina]}")  // true
  if trees.distances().mean(aina, bako) is some(mean) { Console.print("{mean}") }  // 65
}
```

To walk down trees, call `keep_children()` on the cursor first. From then on, wherever it moves, a node's children cost about as much as there are children. Without that call the answers are the same, but each `children` may read the whole tree.

```stet
var cursor = trees.first_tree()
cursor.keep_children()
loop {
  var waiting = cursor.roots()
  while waiting.pop() is some(node) { waiting.extend(cursor.children(node)) }
  if not cursor.next() { break }
}
```

demo/main.stet is a longer example. Build and run it with `stet build demo/main.stet -o tmp/demo && tmp/demo`.

## Cutting a study down
`cut` returns a new `Ancestry` of just some animals, on just some regions, and every call works on it. `trees.cut(troop)` keeps the whole chromosome. This scans a troop's distances window by window:

```stet
import lemurs/ancestry { Ancestry, Builder, Node, Region }

fn scan(trees: Ancestry, troop: [Node], width: Int) {
  for left in 0..trees.length by width {
    right = min(left + width, trees.length)
    window = trees.cut(troop, [Region { left, right }])
    distances = window.distances()
    for at, a in window.animals {
      for b in window.animals[at + 1..] {
        mean = distances.mean(a, b) else continue

        // A cut numbers its nodes afresh.
        (one, other) = (window.original_node(a), window.original_node(b))
        Console.print("{left}..{right}, animals {one} and {other}: {mean}")
      }
    }
  }
}

fn main() {
  var builder = Builder(1000)
  (aina, bako, fara) = (builder.add_animal(), builder.add_animal(), builder.add_animal())
  (recent, ancient) = (builder.add_ancestor(20), builder.add_ancestor(200))
  builder.add_tree(0, 750, [(bako, recent), (fara, recent), (recent, ancient), (aina, ancient)])
  builder.add_tree(750, 1000, [(aina, recent), (bako, recent), (recent, ancient), (fara, ancient)])
  scan(builder.finish(), [bako, fara], 500)  // Their distance is 20 on 0..500, and 110 after that.
}
```

- Animals and regions may come in any order, and repeat, touch or overlap. An empty list keeps nothing.
- The length and the positions stay as they were. Outside the regions there are no links and no mutations, so a pair's distance is the average over the regions.
- At a kept position, a node stays in the tree if it's a kept animal, or if two or more of its children have one at or below them. Its parent is its nearest ancestor that stays there. Only the kept animals are animals.
- A mutation stays if its position is kept and a kept animal carries it, unless a minimum leaves it out. It's put on the nearest node at or below its own that stays there.
- Nodes and mutations keep their order, but are numbered afresh from 0. So ask a cut about `cut.node_from_original(animal)`, and not about the animal's old number.

### Leaving out rare mutations
Give `cut` a `min_carriers`, with regions or without, to leave out the mutations that fewer of the kept animals carry.

```stet
import lemurs/ancestry { Builder }

fn main() {
  var builder = Builder(1000)
  (aina, bako, fara) = (builder.add_animal(), builder.add_animal(), builder.add_animal())
  (recent, ancient) = (builder.add_ancestor(20), builder.add_ancestor(200))
  builder.add_tree(0, 1000, [(aina, recent), (bako, recent), (recent, ancient), (fara, ancient)])
  rare = builder.add_mutation(100, fara)
  common = builder.add_mutation(200, recent)  // Aina and Bako carry this one.

  cut = builder.finish().cut([aina, bako, fara], min_carriers: 2)
  Console.print("{cut.mutation_from_original(rare) is none}")  // true
  if cut.mutation_from_original(common) is some(number) { Console.print("{number}") }  // 0
}
```

- The minimum is 1 unless it's given, and may be more than the number of kept animals. An animal counts once, however often it's listed.
- It changes no node, tree or distance, and doesn't apply to a later cut of that cut.
- **A rare mutation stays if it replaced one that stays,** at the same position. Without it, its carriers would inherit the older one, which they never had. So each mutation that stays has just the kept carriers that it had before.

## Calls
| On | Call | What it does |
|-|-|-|
| `Builder` | `add_animal(age = 0)`, `add_ancestor(age)` | Adds a node, and returns it. |
| | `add_tree(left, right, pairs)`, `add_link(link)` | Adds a whole tree or one link, in any order. Shuffled trees cost far more: see Speed. |
| | `add_mutation(position, node)` | Adds a mutation on the branch above a node, and returns it. |
| | `finish()` | Packs it all into an `Ancestry`. |
| `Ancestry` | `first_tree()`, `last_tree()`, `tree_at(position)` | Makes a `Cursor`. |
| | `carriers(mutation)` | Returns the animals that carry it. For many mutations, use a cursor, and ask in order of position. |
| | `distances()`, `distances_among(nodes)` | Makes the `Distances` of all pairs of animals, or of some nodes. |
| | `length`, `animals`, `links()`, `age(node)`, `is_animal(node)`, `place(mutation)` | Read back what was added. |
| | `tree_count()`, `link_count()`, `node_count()`, `mutation_count()`, `byte_size()` | Say how large it is. |
| | `cut(animals)`, `cut(animals, regions)` | Makes a new `Ancestry` of those animals, on the whole chromosome or on those regions. |
| | `cut(animals, min_carriers: n)`, `cut(animals, regions, min_carriers: n)` | The same, without the rare mutations. |
| | `original_node(node)`, `original_mutation(mutation)` | On a cut, say which one this was in the ancestry that was cut. For a cut of a cut, that's the first cut. |
| | `node_from_original(node)`, `mutation_from_original(mutation)` | On a cut, say which one that became, or none if it's gone. |
| | `is_cut()` | Whether `cut` made it. The four calls above panic if it didn't. |
| `Cursor` | `next()`, `previous()`, `seek(position)` | Moves, by changing only the links that differ. A far jump may write the tree whole if that's less work, and doesn't visit the trees between. |
| | `index`, `left()`, `right()`, `pairs()`, `roots()`, `mutations()` | Describe the tree that it's on. `roots()` lists only those with an animal at or below them. |
| | `parent(node)`, `children(node)`, `common_ancestor(a, b)` | Follow that tree's links. |
| | `keep_children()` | Makes `children` quick from now on, and moves slower. |
| | `carriers(mutation)` | Moves to the mutation's tree, and returns its carriers. It's quickest tree by tree, for each of `mutations()`. |
| `Distances` | `mean(a, b)` | The time back to the pair's most recent common ancestor, averaged over the positions where they have one. |
| | `joined_length(a, b)` | How many such positions there are. |
| | `has(node)` | Whether it's one of the nodes that these were made for. The other two calls panic for any that isn't. |

- Positions and ages are whole numbers from 0, and a span includes `left` but not `right`. Scale fractional ages to a finer unit first. There can be 2^32 - 1 nodes.
- A node stands for one copy of the chromosome, so add an animal twice to follow both of its copies.
- A parent has to be older than its child. A tree may have several roots, or no links at all, and an animal may be another's ancestor.
- If one branch has several mutations at one position, add them oldest first.
- Bad input fails with a `Refusal`, and a bad position to look at with `OffChromosome`. `cut` fails with a `CutRefusal`, which names the first node that isn't an animal, or else the first region that's empty, reversed or reaches off the chromosome, or else a minimum below 1. Asking about a node or a mutation that doesn't exist is a caller's bug, and panics.

## Speed
These are for 2 million simulated trees, with 7 million links and 2 million mutations, on a shared machine with four cores. To repeat them:

```sh
stet build bench/main.stet -o tmp/bench
tmp/bench simulate tmp/study 1000 2000000
tmp/bench time tmp/study
```

| | 100 animals | 1,000 animals |
|-|-:|-:|
| Size of the `Ancestry` | 134 MB | 145 MB |
| Peak memory, over all of these | 190 MB | 215 MB |
| Adding everything, and `finish()` | 0.55 s | 0.55 s |
| A step, and a pair's common ancestor | 70 ns | 75 ns |
| A jump to a random position | 4 µs | 19 µs |
| A new cursor's whole tree | 7 µs | 43 µs |
| `Ancestry.carriers` of one mutation | 7 µs | 31 µs |
| The carriers of every mutation, in order | 0.33 s | 0.53 s |
| The distances of all pairs | 0.17 s | 0.69 s |

- `finish` and the distances use several threads. So does a cursor that's asked for the carriers of thousands of mutations in order, since it then works ahead. On one core, the 1,000 animals take 5.3 s in all instead of 2.3.
- **Ask a cursor for carriers in order of position,** by going tree by tree and asking about each of `mutations()`. Mutations are numbered as they were added, so asking by number is only quick if they were added in that order. Out of order, each question can take about as long as `Ancestry.carriers`, and at most about twice that. With 4,000 animals that's about 80 µs, against 1 µs in order.
- After `keep_children()`, walking down a tree takes about 17 ns a node, which `tmp/bench walk FILE` measures on every tree of a study. Starting from `roots()`, as the example does, about doubles that. With 1,000 animals, a step or a far jump then takes about 1.7 times as long.
- A cursor is fastest with up to 4,096 animals, and up to about 14,000 nodes in use at a time. A node is in use from its first link to its last. Past either size, it always keeps children, and finds carriers by walking down the tree.
- That walk takes a step for each node between a mutation and its carriers. It passes ancestors who left no animal just once, so long as the cursor goes from tree to tree. So a whole pedigree needs no cut: with 200 animals and 5,000 generations, the carriers of all its million mutations take about 1.5 s. That grows with the square of the generations, and 20 animals with 50,000 take a minute.
- A far jump, a new cursor and `Ancestry.carriers` can take time for the most nodes that are ever in use at once, and `pairs()` for the largest tree nearby, however small their own tree is. If a million ancestors each come back far along the chromosome, a jump takes 0.5 ms and a new cursor 2.5 ms, even with two links to a tree. Slides aren't affected in that way.
- **Add whole trees in order,** from left to right or from right to left. Then a link that neighbors share is held once: 200,000 trees of 1,000 animals take about 40 MB, and 1.2 s or 1.6 s. Shuffled trees are held whole until `finish`, at about 12 bytes for each link of each tree, and up to 24 on the longest chromosomes. The same trees then take 4.6 GB and 20 s.
- Adding links is quicker if the ancestors were added roughly in order of age.
- The distances pass over each gap that has no links, such as those between a cut's regions. With 4,000 animals and 200,000 trees they take about 1.5 s, and so do those of a cut to 2,000 regions. But a tree that shares few links with the one before it can take time for every pair: 50 ms for 4,000 animals, if all its ancestors are new.
- The distances' memory grows with the square of the number of nodes, so for tens of thousands of animals, use `distances_among`. The result is 16 to 32 bytes a pair while the oldest age times the length is below 2^63. Past that, memory and time grow with the ages' digits, so don't use a finer unit than you need.

`tmp/bench cut tmp/study` times cuts of the 1,000 animals. A window is a thousandth of the chromosome, or about 2,000 trees. These varied by about a quarter either way from run to run.

| Animals kept | 20 | 500 | 1,000 |
|-|-:|-:|-:|
| Cutting the whole chromosome | 1.6 s | 2.6 s | 2.8 s |
| Size of that cut | 59 MB | 140 MB | 156 MB |
| Cutting one window | 1.4 ms | 2.2 ms | 2.6 ms |
| The same, with the distances of all its pairs | 1.6 ms | 6 ms | 20 ms |
| What a minimum of 3 adds to the whole chromosome's cut | 0.1 s | 0.2 s | 0.2 s |
| What it adds to one window's | 0.1 ms | 0.3 ms | 0.3 ms |

- A cut reads one whole tree, as a new cursor does, and then only the links that change and the mutations in its regions. It jumps between regions. So like a cursor, it can take time for the most nodes that are ever in use at once. Otherwise the rest of the study costs it almost nothing: a cut of ten trees to 20 animals takes 60 µs.
- A change or a mutation also costs a step for each ancestor in a row that the cut leaves out there. That only shows on very long lines: with 10,000 such ancestors above a link that changes in every tree, a tree takes 0.1 ms.
- A minimum takes one more pass, over the cut's own trees and mutations, and its size hardly matters. A subtree that moves costs a step for each ancestor between its old place and its new one, and mutations that share a position cost a step for each above them. That only shows on very deep trees: if 1,000 animals form a ladder, and one goes from end to end in each of 2 million trees, a minimum adds about 10 s.
- While it works, a cut holds its links unpacked. The peak for these was 550 MB, with the original.

## How it works
- **Building.** Links are dealt into bins by position (link_pile.stet), and then sorted, joined (placer.stet) and packed (arrivals.stet, departures.stet). Whole trees are joined on their way there (joiner.stet), to the right (open_pile.stet) or to the left (backlog.stet).
- **Slots.** Links name small slots that nodes hold in turn (tenancy.stet), so a cursor's tree (tree.stet) fits in the cache. A jump finds its links from a checkpoint (checkpoints.stet). Lists of children are kept beside the tree (forest.stet).
- **Moving.** Whatever follows a tree along the chromosome asks whether the next is near enough to step to (nearness.stet), finds the links that differ (difference.stet) and keeps up with who holds each slot (tenants.stet).
- **Carriers.** carrier_finder.stet says which way is used when. A cursor keeps each slot's animals as bits (clades.stet), as far as its questions repay that (clade_budget.stet). On large trees it walks down instead (carriers.stet), and drops the links that led to no animal (live_forest.stet).
- **Distances.** One sweep turns each tree into the next by moving subtrees (sweep.stet), and the moves' corrections are summed in batches (batch.stet, strips.stet). It goes straight from the tree before a gap to the one after it.
- **Cuts.** A tree that counts each node's children with kept animals (pruned_tree.stet) is swept over the regions (cutter.stet). What stays is numbered afresh (origin.stet) and given to a Builder (cut.stet). For a minimum, a count of the animals below each node (headcount.stet) is then swept over that cut, to find its rare mutations (rare.stet).

## What's proved
The stored trees, a cursor's links and the carriers are proved. Cuts are proved only in part, and distances not at all. Each rule below is about calls that return: it isn't proved that a call ends, or that it doesn't panic.

**What's accepted**
- A link or a tree is accepted exactly when its nodes exist, its span is a stretch of the chromosome, and each parent was given a greater age than its child. A mutation is accepted exactly when its node exists and its position is on the chromosome.
- Each `add_` call records just what it was given, and loses nothing. If it's refused, the Builder is unchanged.
- `finish` fails exactly when some child has two parents at one position. It names the leftmost such position, and a child that has two there.
- In every tree a parent is older than its child, so nobody is their own ancestor.

**What's stored**
- The packed links give just the trees that were given. No link is stored twice or left in pieces, and `links()` returns them in order of their left ends.
- `length`, `animals`, `age`, `is_animal` and `place` give back what was added.

**The tree at a position**
- A cursor's `parent`, `children` and `pairs` are the ones that were given, at every position from `left()` up to `right()`. That holds however the cursor got there. The children are in rising order.
- `common_ancestor` is the most recent ancestor that the two nodes share in the tree that was given. It's none only if they share none.
- `keep_children` stays in effect wherever the cursor goes. That it makes `children` quick is only tested.
- `seek` and `tree_at` succeed exactly for a position on the chromosome, and land on the tree that covers it. A `seek` that fails leaves the cursor as it was.
- `next` and `previous` go to the adjoining tree, unless there's none on that side. `first_tree` and `last_tree` start at the chromosome's ends.

**Carriers**
- `Ancestry.carriers` and `Cursor.carriers` list, in rising order, just the animals that descend from the mutation's branch and inherited no later mutation at that position. A mutation is later if it's on a lower branch, or was added afterward on the same one.
- No animal carries two mutations at one position.

**Cuts**
- `cut` is refused exactly when one of the nodes isn't an animal, a region is empty, reversed or reaches off the chromosome, or the minimum is below 1. The refusal names such a node or region, and gives the minimum only if there's neither.
- A cut has the original's length, and no link or mutation outside the regions.
- It has every kept animal, and only those are animals.
- Each of its nodes is one of the original's, with the same age. Each of its mutations is one of the original's, at the same position. The four calls that match them up say which, and agree with each other.
- A minimum can only take mutations away. The nodes, ages, animals and trees are the same as without one, and the mutations that stay have the same positions and nodes.
- The rules above for trees and carriers hold of a cut's own links and mutations.

That a cut gives the same answers as the original is only tested. The proofs don't say which ancestors, links and mutations it keeps, with a minimum or without, or which node a mutation is put on. So they don't rule out a lost mutation or a changed carrier.

Two rules are checked on every call of `cut`, which would panic if one were broken: its links form family trees, and its nodes and mutations keep their order.

**Where the proofs stop**
- Indexes and arithmetic that aren't proved safe are checked at run time, and panic if they're wrong. So does passing a node or a mutation that doesn't exist to an `Ancestry` or a `Cursor`, even to `cut`.
- The proofs trust the standard library's claims, such as those of its sorts, and that work on several threads gives what a plain loop would.

The claims are on the calls themselves, and most of their terms are defined in rules.stet, which calls none of the code that it judges. The rules that span several calls are in proved.stet, and the lemmas are in proofs/.

## What's only tested
Most tests compare the answers with a plain version, plain.tests, that keeps a whole tree for every position.
- Each pair's average distance is the plain one, and so is its `joined_length`. The sums are exact, and `mean` is the float nearest to the exact average.
- A cursor's `roots` and `mutations`.
- Neighboring stretches with the same links count as one tree.
- A step touches only the links that differ, and so does a jump past no more changes than the new tree has links. The tests plant wrong parents on the links that span both trees, and see that the move leaves them there. Just where writing a tree whole becomes less work was measured by hand.
- A far jump doesn't visit the trees between its ends.
- A Builder holds about as many links from right to left as from left to right. In `links()`, those with one left end are in the order that they were given.
- A cut has the plain version's trees, nodes and mutations. It changes no common ancestor or distance of the kept animals at the kept positions, and no carrier of a mutation that stays. Each of its other nodes has two or more children wherever it's in a tree, and each of its mutations has a carrier.
- A minimum loses no mutation that enough kept animals carry, and leaves out all the others but those that replaced one that stays. It changes no distance.
- A cut that isn't refused doesn't panic, and is the same at any scale of length, positions and ages, up to 2^63 - 1.
- A cut doesn't read every tree whole, and a narrow one doesn't read the rest of the study, with a minimum or without.
- A separate program can add the package. test/readme.sh follows this page's command, first example, scan and example of a minimum, and test/importer.sh makes every call.
- Which `Refusal` a bad node, link or mutation gets, which of several bad nodes and regions `cut` names, and the words of each.

The tests try both sides of the limits on small trees. test/scale.sh checks a sample of the answers, and of two cuts' answers with a minimum and without, in optimized code: on 2 million trees, on 1,000 animals, and on 4,200. test/costs.sh compares the time of walking down small trees and large, of narrow cuts of a short study and a long one, of distances with gaps and without, of a pedigree's carriers and its cut's, of a cursor's carriers in many orders and the study's, and of adding trees each way. Other speeds, and memory, are only measured by hand.
