# ancestry
The family tree of a group of animals changes a little from one stretch of chromosome to the next. This Stet package stores millions of such trees in little memory, by keeping each parent link once, with the stretch that it covers. It tells you the tree at any position, the animals that carry a mutation, and each pair's average distance to a common ancestor. It can also cut a study down to some animals and some regions.

## Getting started
Add it to a program with `stet add DIR lemurs/ancestry`, where DIR is this folder. Give your trees to a `Builder`, and then ask the `Ancestry` that it makes. Save this as src/main.stet, and run it with `stet run src/main.stet`.

```stet
import lemurs/ancestry { Builder }

fn main() {
  var builder = Builder(1000)  // The positions are 0..1000.
  aina = builder.add_animal()
  bako = builder.add_animal()
  recent = builder.add_ancestor(20)  // This one was born 20 generations ago.
  ancient = builder.add_ancestor(200)
  builder.add_tree(0, 750, [(aina, recent), (bako, recent)])  // Each pair is (child, parent).
  builder.add_tree(750, 1000, [(aina, recent), (recent, ancient), (bako, ancient)])
  mutation = builder.add_mutation(800, recent)
  trees = builder.finish()

  var cursor = trees.tree_at(900)
  Console.print("{cursor.common_ancestor(aina, bako) == ancient}")  // true
  Console.print("{cursor.carriers(mutation) == [aina]}")  // true
  if trees.distances().mean(aina, bako) is some(mean) { Console.print("{mean}") }  // 65
}
```

demo/main.stet is a longer example, which `stet run demo/main.stet` runs from this folder.

- A node is an animal or an ancestor. It stands for one copy of the chromosome, so add an animal twice to follow both of its copies. There can be 2^32 - 1 nodes.
- Positions and ages are whole numbers from 0, so scale fractional ages to a finer unit first. A span includes `left` but not `right`.
- A parent has to be older than its child. A tree may have several roots, or no links at all, and an animal may be another's ancestor.
- An animal carries a mutation if it descends from that branch and inherited no later one at that position. A mutation is later if it's on a lower branch, or was added afterward on the same one.
- A pair's distance is the time back to their most recent common ancestor, or the mean of their two times if their own ages differ. It's averaged over the positions where they have such an ancestor, and is none if they have one nowhere.

## Calls
| On | Call | What it does |
|-|-|-|
| `Builder` | `add_animal(age = 0)`, `add_ancestor(age)` | Adds a node, and returns it. |
| | `add_tree(left, right, pairs)`, `add_link(link)` | Adds a whole tree or one link, in any order. |
| | `add_mutation(position, node)` | Adds a mutation on the branch above a node, and returns it. |
| | `finish()` | Packs it all into an `Ancestry`. |
| `Ancestry` | `first_tree()`, `last_tree()`, `tree_at(position)` | Makes a `Cursor`. |
| | `carriers(mutation)` | Returns the animals that carry it. |
| | `distances()`, `distances_among(nodes)` | Makes the `Distances` of all pairs of animals, or of some nodes. |
| | `length`, `animals`, `links()`, `age(node)`, `is_animal(node)`, `place(mutation)` | Read back what was added. |
| | `tree_count()`, `link_count()`, `node_count()`, `mutation_count()`, `byte_size()` | Say how large it is. |
| | `cut(animals, regions, min_carriers: n)` | Makes a smaller `Ancestry`. The last two are optional. |
| | `original_node(node)`, `original_mutation(mutation)` | On a cut, say which one this was in the original. |
| | `node_from_original(node)`, `mutation_from_original(mutation)` | On a cut, say which one that became, or none if it's gone. |
| | `is_cut()` | Says whether `cut` made it. The four calls above panic if it didn't. |
| `Cursor` | `next()`, `previous()`, `seek(position)` | Move it, by changing only the links that differ. A far jump may write the tree whole if that's less work. |
| | `index`, `left()`, `right()`, `pairs()`, `roots()`, `mutations()` | Describe its tree. `roots()` lists only those with an animal at or below them. |
| | `parent(node)`, `children(node)`, `common_ancestor(a, b)` | Follow that tree's links. |
| | `keep_children()` | Makes `children` quick from now on, and changes no answer. |
| | `carriers(mutation)` | Moves to the mutation's tree, and returns its carriers. |
| `Distances` | `mean(a, b)`, `joined_length(a, b)` | Return a pair's distance, and how many positions it's averaged over. |
| | `has(node)` | Says whether these were made for that node. The two calls above panic if they weren't. |

Bad input fails with a `Refusal`, and a bad position to look at fails with `OffChromosome`. A child with two parents is only found by `finish`. Asking about a node or a mutation that doesn't exist is a caller's bug, and panics.

## Cutting a study down
`cut` returns a new `Ancestry` of just some animals, and every call works on it. It keeps the whole chromosome unless you give it regions. This scans a troop's distances window by window.

```stet
import lemurs/ancestry { Ancestry, Builder, Node, Region }

fn scan(trees: Ancestry, troop: [Node], width: Int) {
  for left in 0..trees.length by width {
    right = min(left + width, trees.length)
    window = trees.cut(troop, [Region { left, right }])
    distances = window.distances()
    for at, a in window.animals {
      for b in window.animals[at + 1..] {
        mean = distances.mean(a, b) else continue

        // A cut numbers its nodes afresh.
        (one, other) = (window.original_node(a), window.original_node(b))
        Console.print("{left}..{right}, animals {one} and {other}: {mean}")
      }
    }
  }
}

fn main() {
  var builder = Builder(1000)
  (aina, bako, fara) = (builder.add_animal(), builder.add_animal(), builder.add_animal())
  (recent, ancient) = (builder.add_ancestor(20), builder.add_ancestor(200))
  builder.add_tree(0, 750, [(bako, recent), (fara, recent), (recent, ancient), (aina, ancient)])
  builder.add_tree(750, 1000, [(aina, recent), (bako, recent), (recent, ancient), (fara, ancient)])
  scan(builder.finish(), [bako, fara], 500)  // Their distance is 20 on 0..500, and 110 after that.
}
```

- Animals and regions may come in any order, and repeat, touch or overlap. An empty list keeps nothing.
- The length, positions and ages stay as they were. There are no links or mutations outside the regions, so distances are averaged over the regions.
- At a kept position, a node stays if it's a kept animal, or if two or more of its children have one at or below them. Its parent is its nearest ancestor that stays there. Only the kept animals are animals, and any other node that stays nowhere is gone.
- A mutation stays if its position is kept and a kept animal carries it. It's put on the nearest node at or below its own that stays there.
- Nodes and mutations keep their order, but are numbered afresh from 0. So ask a cut about `cut.node_from_original(animal)`, and not about the animal's old number. For a cut of a cut, the original is the first cut.
- `cut` fails with a `CutRefusal`. That names the first node that isn't an animal, or else the first region that's empty, reversed or off the chromosome, or else a minimum below 1.

Give `cut` a `min_carriers` to leave out the mutations that fewer of the kept animals carry.

```stet
import lemurs/ancestry { Builder }

fn main() {
  var builder = Builder(1000)
  (aina, bako, fara) = (builder.add_animal(), builder.add_animal(), builder.add_animal())
  (recent, ancient) = (builder.add_ancestor(20), builder.add_ancestor(200))
  builder.add_tree(0, 1000, [(aina, recent), (bako, recent), (recent, ancient), (fara, ancient)])
  rare = builder.add_mutation(100, fara)
  common = builder.add_mutation(200, recent)  // Aina and Bako carry this one.

  cut = builder.finish().cut([aina, bako, fara], min_carriers: 2)
  Console.print("{cut.mutation_from_original(rare) is none}")  // true
  if cut.mutation_from_original(common) is some(number) { Console.print("{number}") }  // 0
}
```

The minimum is 1 unless it's given, and may be more than the number of kept animals. Each animal counts once, and the minimum doesn't apply to a later cut. **A rare mutation stays if it replaced one that stays,** since its carriers would otherwise inherit a mutation that they never had.

## Speed
- **Add whole trees in order,** from left to right or from right to left. Shuffled trees can take a hundred times the memory.
- **For the carriers of many mutations, move a cursor tree by tree,** and ask it about each of its `mutations()`. Ancestors who left no animal then add little to the cost. In any other order, a question can take up to about twice as long as `Ancestry.carriers`.
- **Call `keep_children()` before you walk down trees.** Without it, each `children` may read the whole tree. With it, a walk takes about 20 ns a node, and moves take nearly twice as long.
- **Avoid asking every tree for its `roots()`,** which climbs from every animal. For 2 million trees of 1,000 animals that takes about 70 s. If a tree has one root, climb to it by `parent`.
- **For tens of thousands of animals, use `distances_among`.** Distances take 16 to 32 bytes for each pair.

These times are for 2 million simulated trees, with 7 million links and 2 million mutations. They're from a shared machine with four cores, and vary by about a quarter from run to run. `finish`, the distances and a long run of carriers use several threads.

| | 100 animals | 1,000 animals |
|-|-:|-:|
| Size of the `Ancestry` | 134 MB | 145 MB |
| Peak memory, over all of these | 190 MB | 215 MB |
| Adding everything, and `finish()` | 0.45 s | 0.4 s |
| A step, and a pair's common ancestor | 55 ns | 50 ns |
| A jump to a random position | 3 µs | 12 µs |
| A new cursor's whole tree | 5 µs | 28 µs |
| `Ancestry.carriers` of one mutation | 5 µs | 23 µs |
| The carriers of every mutation, in order | 0.26 s | 0.42 s |
| The distances of all pairs | 0.14 s | 0.57 s |

A cut costs about what its regions hold, after a jump to reach them, with a minimum or without. The next table is for cuts of the 1,000 animals, and a window is about 2,000 trees. A cut holds its links unpacked while it works, so the peak memory for these is about 750 MB, with the original.

| Animals kept | 20 | 500 | 1,000 |
|-|-:|-:|-:|
| Size of the whole chromosome's cut | 59 MB | 140 MB | 156 MB |
| Making that cut | 1.2 s | 1.8 s | 1.8 s |
| The same, with a minimum of 3 | 1.3 s | 2.1 s | 2.3 s |
| Cutting one window | 1 ms | 1.6 ms | 1.9 ms |
| The same, with the distances of all its pairs | 1.2 ms | 4.7 ms | 12 ms |

To repeat them, run these from this folder. `tmp/bench walk FILE` times a walk down every tree.

```sh
stet build bench/main.stet -o tmp/bench
tmp/bench simulate tmp/study 1000 2000000
tmp/bench time tmp/study
tmp/bench cut tmp/study
```

## What's proved
The stored trees, a cursor's links and the carriers are proved. Cuts are proved only in part, and distances not at all.

- **Input.** A link or a tree is accepted exactly when its nodes exist, its span is a stretch of the chromosome, and each parent is older than its child. So nobody is their own ancestor. A mutation is accepted exactly when its node and position exist. An `add_` call that's refused leaves the Builder unchanged. `finish` fails exactly when a child has two parents somewhere, and names the leftmost such position and a child that has two there.
- **Storage.** The stored links give just the trees that were given, and none is stored twice or in pieces. `links()` returns them in order of their left ends. `length`, `animals`, `age`, `is_animal` and `place` give back what was added.
- **Moves.** `seek` and `tree_at` succeed exactly for a position on the chromosome, and land on its tree. A `seek` that fails leaves the cursor as it was. `first_tree` and `last_tree` start at the ends, and `next` and `previous` go to the adjoining tree if there is one. `keep_children` stays in effect wherever the cursor goes.
- **Trees.** However a cursor got there, its `parent`, `children` and `pairs` are the ones that were given, from `left()` up to `right()`. The children are in rising order. `common_ancestor` is the most recent one that the two nodes share, and is none only if they share none.
- **Carriers.** Both `carriers` calls list, in rising order, just the animals that carry the mutation by the rule above. No animal carries two mutations at one position.
- **Cuts.** `cut` is refused exactly when a node, a region or the minimum is bad, and the refusal names one that is. A cut has the original's length, nothing outside the regions, and just the kept animals as its animals. Its nodes and mutations are some of the original's, with the same ages and positions, and the four matching calls say which. A minimum can only take mutations away. The rules above hold of a cut's own links and mutations.

Two rules are checked on every call of `cut`, which would panic if one were broken: its links form family trees, and its nodes and mutations keep their order.

The proofs are about calls that return, so it isn't proved that a call ends, or that it doesn't panic. They trust the standard library's claims, and that work on several threads gives what a plain loop would. `stet prove` checks them.

## What's only tested
Most tests compare the answers with a plain version that keeps a whole tree for every position. `stet test --scripts` runs them all.

- **Distances.** Each `mean` is the float nearest to the exact average, and each `joined_length` is right.
- **That a cut gives the same answers as the original.** The proofs don't say which ancestors, links and mutations it keeps, or which node a mutation is put on. Only tests show that it follows the rules above, and changes no common ancestor, distance or carrier, at any length and ages up to 2^63 - 1.
- **Details.** Tests cover a cursor's `roots` and `mutations`, and which refusal bad input gets. They show that neighboring stretches with the same links count as one tree, and that `links()` keeps those with one left end in the order that they were given.
- **The cost of a move.** A step touches only the links that differ, and so does a jump past no more changes than the new tree has links. A far jump doesn't visit the trees between its ends.
- **Other costs.** Each of these is compared with a simpler question: walking down large trees, a narrow cut of a long study, distances across gaps, carriers out of order or among ancestors who left no animal, and adding trees from right to left. A cut doesn't read every tree whole. Other times, and peak memory, are only measured by hand.
- **Real use.** A separate program adds the package, runs this page's examples and makes every call. Another checks a sample of the answers on up to 2 million trees, and up to 4,200 animals.

## Rare costs
- **Shuffled trees** are held whole until `finish`, at 12 to 24 bytes for each link of each tree. 200,000 trees of 1,000 animals then take 4.6 GB, instead of 40 MB.
- **Large trees,** with over 4,096 animals or about 14,000 nodes in use at once, make a cursor slower. A node is in use from its first link to its last. A far jump, a new cursor, a cut and `Ancestry.carriers` can take time for the most that are ever in use, which is a few milliseconds for a million. `pairs()` can take time for the largest tree nearby.
- **Long lines of ancestors that a cut drops** cost it a step each, for every change or mutation there. Deep pedigrees have such lines. Cutting a whole one of 100 animals takes about 3 s with 10,000 generations, and nearly 20 s with 20,000.
- **The carriers of a whole pedigree** grow with the square of its depth. They take 1.5 s for 200 animals and 5,000 generations, and a minute for 20 animals and 50,000.
- **A minimum** is slow on very deep trees. It adds about 10 s if an animal goes from end to end of a ladder of 1,000 in each of 2 million trees.
- **Distances** pass over a gap with no links for just the cost of reading the links at its ends. But a tree whose ancestors are all new takes time for every pair, which is 50 ms for 4,000 animals. They also take more time and memory once the oldest age times the length passes 2^63.

## How the code is laid out
- **Building.** builder.stet checks the input, and joiner.stet joins whole trees as they come. link_table.stet sorts the links, and packs them with their orders of arrival and departure.
- **Moving.** Links name small slots that nodes hold in turn (tenancy.stet), so that a tree (tree.stet) fits in the cache. Whatever follows a tree along the chromosome does so with nearness.stet, difference.stet or tenants.stet.
- **Carriers.** carrier_finder.stet says which way of finding them is used when.
- **Distances.** sweep.stet turns each tree into the next by moving subtrees, and batch.stet sums the changes.
- **Cuts.** cutter.stet collects what stays, cut.stet gives that to a Builder, and rare.stet applies a minimum.
- **Checks.** Claims are on the calls themselves, or in proved.stet if they span several. Most of their terms are in rules.stet, and their lemmas are in proofs/. The tests' plain version is plain.tests, and the scripts in test/ try the package from a separate program and run the large checks in checks/. bench/ only measures.
