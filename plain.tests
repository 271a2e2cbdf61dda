// The slow and obvious version that the tests compare with. It keeps a whole tree for every
// position, and uses the package only to build the Ancestry that's being tested.

import random
import ./ancestry { Ancestry, Builder, Link, Mutation, Node, Place, Region, set_small_trees }
import ./link_pile { LinkPile }
import ./link_table { LinkTable }

pub data Plain {
  ages: List<Int>,
  animals: List<Node>,

  // The parent of each node, at each position.
  trees: List<List<Node?>>,
  places: List<Place> = [],
}

// The trees are untidy on purpose. They have tied ages, animals that are ancestors, ancestors of
// nobody, several roots, and any number of children to a parent.
pub fn Plain.random(edit rng: random.Rng, node_count: Size, length: Size) -> Plain {
  ages = List.filled_by(node_count, _ => if rng.chance(0.3) { 0 } else { rng.below(node_count) })
  nodes = List.filled_by(node_count, index => Node(index))
  animals = nodes.filter(node => rng.chance(if ages[Int(node)] == 0 { 0.9 } else { 0.3 }))
  orphan_chance = [0.0, 0.1, 0.4][rng.below(3)]

  var parents = List<Node?>.filled(node_count, none), trees = List<List<Node?>>()
  for position in 0..length {
    change_chance = if position == 0 or rng.chance(0.02) { 1.0 } else { F64(rng.below(3)) * 0.1 }
    for child in 0..node_count {
      if not rng.chance(change_chance) { continue }
      older = nodes.filter(node => ages[Int(node)] > ages[child]).sorted_by(node => ages[Int(node)])
      candidates = older.first_items(if rng.chance(0.7) { 3 } else { node_count })
      parents[child] = if rng.chance(orphan_chance) { none } else { rng.choice(candidates) }
    }

    trees.push(parents)
  }

  Plain { ages, animals, trees }
}

// Recombines as a real chromosome does, so that ancestors come and go. Each position moves a
// subtree to a new ancestor, and drops its old one if that has just one child left.
pub fn Plain.recombining(edit rng: random.Rng, animal_count: Size, length: Size) -> Plain {
  node_count = animal_count + length
  var ages = List.filled(node_count, 0), parents = List<Node?>.filled(node_count, none)
  var present = List.filled_by(animal_count, index => Node(index)), trees = List<List<Node?>>()
  for joint in animal_count..node_count {
    (moved, target) = (present[rng.below(present.size)], present[rng.below(present.size)])
    youngest = 1 + max(ages[Int(moved)], ages[Int(target)])
    oldest = parents[Int(target)].map(parent => ages[Int(parent)] - 1) else youngest + 1000
    if moved != target and youngest <= oldest {
      old_joint = parents[Int(moved)]
      ages[joint] = rng.between(youngest, oldest)
      parents[joint] = parents[Int(target)]
      (parents[Int(moved)], parents[Int(target)]) = (Node(joint), Node(joint))
      present.push(Node(joint))
      if old_joint is some(gone) and present.filter(node => parents[Int(node)] == gone) is [only] {
        parents[Int(only)] = parents[Int(gone)].take()
        present.retain(node => node != gone)
      }
    }

    trees.push(parents)
  }

  Plain { ages, animals: List.filled_by(animal_count, index => Node(index)), trees }
}

// Either kind of trees, with about this many nodes in each.
pub fn Plain.any(edit rng: random.Rng, node_count: Size, length: Size) -> Plain {
  if node_count < 2 or rng.chance(0.5) { return Plain.random(edit rng, node_count, length) }
  Plain.recombining(edit rng, node_count / 2, length)
}

// Trees with mutations, many of which share a position, and some a branch too. Half of the time
// they're in order of position.
pub fn Plain.any_study(edit rng: random.Rng, most_nodes: Size = 20, longest: Size = 25) -> Plain {
  var plain = Plain.any(edit rng, 1 + rng.below(most_nodes), 1 + rng.below(longest))
  sites = plain.any_positions(edit rng, 1 + rng.below(12))
  positions = List.filled_by(rng.below(40), _ => sites[rng.below(sites.size)])
  plain.mutate(edit rng, if rng.chance(0.5) { positions.sorted() } else { positions })
  plain
}

pub fn Plain.any_positions(self, edit rng: random.Rng, count: Size) -> List<Int> {
  List.filled_by(count, _ => rng.below(@trees.size))
}

// Adds a mutation at each of these positions, on any node.
pub fn Plain.mutate(edit self, edit rng: random.Rng, positions: [Int]) {
  for position in positions {
    @places.push(Place { position, node: Node(rng.below(@ages.size)) })
  }
}

// The same, but each is on a node with an animal at or below it. In a long study, few nodes have
// one.
pub fn Plain.mutate_above_animals(edit self, edit rng: random.Rng, positions: [Int]) {
  for position in positions {
    lineage = @lineage(position, @animals[rng.below(@animals.size)])
    @places.push(Place { position, node: lineage[rng.below(lineage.size)] })
  }
}

// Takes all the links out of some stretches, which may be at either end, or be the whole.
pub fn Plain.make_gaps(edit self, edit rng: random.Rng) {
  var is_gap = rng.chance(0.5)
  change_chance = [0.1, 0.3, 1.0][rng.below(3)]
  for edit parents in @trees {
    if is_gap { parents.fill(none) }
    if rng.chance(change_chance) { is_gap = not is_gap }
  }
}

pub fn Plain.nodes(self) -> List<Node> { List.filled_by(@ages.size, index => Node(index)) }

pub fn Plain.pairs(self, position: Int) -> List<(Node, Node)> {
  @nodes().filter_map(child => @trees[position][Int(child)].map(parent => (child, parent)))
}

// Returns a node and then its ancestors, oldest last.
pub fn Plain.lineage(self, position: Int, node: Node) -> List<Node> {
  var lineage: List<Node> = [node]
  while @trees[position][Int(lineage[lineage.size - 1])] is some(parent) { lineage.push(parent) }
  lineage
}

pub fn Plain.common_ancestor(self, position: Int, a: Node, b: Node) -> Node? {
  of_b = @lineage(position, b)
  @lineage(position, a).filter(node => of_b.has(node)).first()
}

// Returns the two nodes' times back to their common ancestor, added, for each position that has
// one.
pub fn Plain.path_lengths(self, a: Node, b: Node) -> List<Int> {
  List.filled_by(@trees.size, position => position).filter_map(position => {
    age = @ages[Int(try @common_ancestor(position, a, b))]
    (age - @ages[Int(a)]) + (age - @ages[Int(b)])
  })
}

// Follows an animal's inheritance down from its oldest ancestor. Each mutation on the way replaces
// the one before it.
pub fn Plain.inherited(self, position: Int, animal: Node) -> Mutation? {
  var carried: Mutation? = none
  for node in reverse @lineage(position, animal) {
    for number, place in @places {
      if place.position == position and place.node == node { carried = Mutation(number) }
    }
  }

  carried
}

pub fn Plain.carriers(self, mutation: Mutation) -> List<Node> {
  @animals.filter(animal => @inherited(@places[Int(mutation)].position, animal) == mutation)
}

// Whether a node stays in a tree that's cut down to some animals.
pub fn Plain.stays(self, position: Int, kept: [Node], node: Node) -> Bool {
  lineages = kept.map(animal => @lineage(position, animal))
  children = @nodes().filter(child => @trees[position][Int(child)] == node)
  kept.has(node) or children.count(child => lineages.any(lineage => lineage.has(child))) >= 2
}

// Returns that tree's links, with the nodes' present numbers.
pub fn Plain.pruned_pairs(self, position: Int, kept: [Node]) -> List<(Node, Node)> {
  staying = @nodes().filter(node => @stays(position, kept, node))
  staying.filter_map(child => {
    (child, try @lineage(position, child)[1..].filter(node => staying.has(node)).first())
  })
}

// Returns the nodes of a cut, with their present numbers.
pub fn Plain.cut_nodes(self, kept: [Node], regions: [Region]) -> List<Node> {
  positions = List.filled_by(@trees.size, at => at).filter(at => is_in(regions, at))
  @nodes().filter(node => kept.has(node) or positions.any(at => @stays(at, kept, node)))
}

pub fn is_in(regions: [Region], position: Int) -> Bool {
  regions.any(region => region.left <= position < region.right)
}

// Returns the mutations of a cut, with their present numbers. It starts from those that enough
// animals carry. Then, for as long as some animal would inherit a wrong one, it puts back its own.
pub fn Plain.cut_mutations(self, kept: [Node], regions: [Region], minimum: Int) -> List<Mutation> {
  animals = Set.of(kept).keys()
  var staying = List.filled_by(@places.size, number => Mutation(number)).filter(mutation => {
    position = @places[Int(mutation)].position
    is_in(regions, position)
      and animals.count(animal => @inherited(position, animal) == mutation) >= minimum
  })

  loop {
    thinned = Plain { ..self, places: staying.map(mutation => @places[Int(mutation)]) }
    missed = thinned.places.flat_map(place => {
      animals.filter_map(animal => {
        own = try @inherited(place.position, animal)
        found = try thinned.inherited(place.position, animal)
        if staying[Int(found)] == own { none } else { own }
      })
    })

    if missed.is_empty() { return staying }
    staying = Set.of(staying + missed).keys().sorted()
  }
}

// Returns the nearest node at or below a place that stays there. There has to be one.
fn Plain.nearest_staying(self, place: Place, kept: [Node]) -> Node {
  @nodes()
      .filter(node => @stays(place.position, kept, node))
      .filter(node => @lineage(place.position, node).has(place.node))
      .min_by(node => @lineage(place.position, node).size)
    else panic("it has a carrier")
}

pub fn Plain.cut(self, kept: [Node], regions: [Region], minimum: Int) -> Plain {
  nodes = @cut_nodes(kept, regions)
  trees = List.filled_by(@trees.size, position => {
    var parents = List<Node?>.filled(nodes.size, none)
    if is_in(regions, position) {
      for (child, parent) in @pruned_pairs(position, kept) {
        parents[Int(renumbered(nodes, child))] = renumbered(nodes, parent)
      }
    }

    parents
  })

  Plain {
    ages: nodes.map(node => @ages[Int(node)]),
    animals: nodes.filter(node => kept.has(node)).map(node => renumbered(nodes, node)),
    trees,
    places: @cut_mutations(kept, regions, minimum).map(mutation => {
      place = @places[Int(mutation)]
      Place { ..place, node: renumbered(nodes, @nearest_staying(place, kept)) }
    }),
  }
}

fn renumbered(nodes: [Node], node: Node) -> Node { Node(nodes.find(node) else panic("it stays")) }

// Gives the trees to a Builder, either whole and in order, or as shuffled links.
pub fn Plain.build(self, edit rng: random.Rng) -> Ancestry {
  var builder = Builder(@trees.size), links = List<Link>()
  for node in @nodes() {
    age = @ages[Int(node)]
    _ = if @animals.has(node) { builder.add_animal(age) } else { builder.add_ancestor(age) }
  }

  as_trees = rng.chance(0.5)
  for left in 0..@trees.size {
    if as_trees {
      builder.add_tree(left, left + 1, @pairs(left))
    } else {
      links.append(@pairs(left)
        .map(((child, parent)) => Link { child, parent, left, right: left + 1 }))
    }
  }

  rng.shuffle(edit links)
  for link in links { builder.add_link(link) }
  for place in @places { _ = builder.add_mutation(place.position, place.node) }
  var ancestry = builder.finish()
  if rng.chance(0.3) { set_small_trees(edit ancestry, false) }
  ancestry
}

// Adds the nodes of a tree in which each ancestor joins one more animal than the last, and returns
// its pairs. The ancestor of age k joins animal k to those before it.
pub fn add_ladder(edit builder: Builder, animal_count: Size) -> List<(Node, Node)> {
  animals = List.filled_by(animal_count, _ => builder.add_animal())
  var pairs = List<(Node, Node)>(), top = animals[0]
  for age in 1..animal_count {
    parent = builder.add_ancestor(age)
    pairs.extend([(top, parent), (animals[age], parent)])
    top = parent
  }

  pairs
}

// Makes a table straight from links, whose nodes need no ages.
internal fn table_of(links: [Link], length: Int, pinned: [Node]) -> LinkTable {
  node_count = 1 + (links.map(link => max(Int(link.child), Int(link.parent))).max() else 0)
  var pile = LinkPile(length)
  for node in 0..node_count { pile.admit(Node(node)) }
  for link in links { pile.push(link) }
  LinkTable.of(pile, length, node_count, pinned)
}
