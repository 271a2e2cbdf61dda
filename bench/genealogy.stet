// Makes up realistic trees, by the sequentially Markov coalescent: each recombination cuts a branch
// at a random point, and joins what was below it to the tree again further up.

import ancestry { Link, Node, Place }
import random
import ./study { Study }

// The average number of generations that two lineages take to meet.
const pair_time = 200_000.0

// There are this many positions for each tree.
const tree_length = 50

// The trees start at random positions, and there are as many mutations, also at random positions.
pub fn simulate_study(animal_count: Size, tree_count: Size) -> Study {
  var study = Study { length: tree_count * tree_length, animal_count, tree_count }
  var genealogy = Genealogy(edit study, animal_count, 1), rng = random.new(2)
  var starts = Set.of([0])
  while starts.size < tree_count { _ = starts.add(rng.below(study.length)) }
  boundaries = starts.keys().sorted() + [study.length]
  positions = List.filled_by(tree_count, _ => rng.below(study.length)).sorted()

  for tree in 0..tree_count {
    if tree > 0 { genealogy.recombine(edit study, boundaries[tree]) }
    while positions.get(study.places.size) is some(position) and position < boundaries[tree + 1] {
      study.places.push(Place { position, node: genealogy.random_node() })
    }
  }

  genealogy.end(edit study, study.length)
  study.sort_by_age()
  study
}

// Records every birth, as a forward simulation does, so most nodes have no animal below them. Each
// has one crossover and one mutation.
pub fn simulate_pedigree(animal_count: Size, generations: Size) -> Study {
  length = 100_000_000
  var study = Study { length, animal_count, tree_count: 0 }, rng = random.new(5)
  var children = List.filled_by(animal_count, _ => study.add_node(0))
  for age in 1..=generations {
    parents = List.filled_by(animal_count, _ => study.add_node(age))
    for child in children {
      crossover = 1 + rng.below(length - 1)
      for (left, right) in [(0, crossover), (crossover, length)] {
        study.links.push(Link { child, parent: parents[rng.below(animal_count)], left, right })
      }

      study.places.push(Place { position: rng.below(length), node: child })
    }

    children = parents
  }

  study.tree_count = Set.of(study.links.map(link => link.left)).size
  study
}

// A node of the current tree, and the branch above it, which began at the position `since`.
data Branch { node: Node, age: Int, parent: Size? = none, since: Int = 0 }

type Genealogy { branches: List<Branch>, root: Size, rng: random.Rng }

fn Genealogy.new(edit study: Study, animal_count: Size, seed: Int) -> Genealogy {
  require animal_count >= 2

  var rng = random.new(seed), age = 0
  var branches = List.filled_by(animal_count, _ => Branch { node: study.add_node(0), age: 0 })
  var lineages = List.filled_by(animal_count, index => index)
  while lineages.size > 1 {
    age += 1 + whole(wait(edit rng, lineages.size * (lineages.size - 1) / 2))
    for _ in 0..2 {
      branches[lineages.swap_remove(rng.below(lineages.size))].parent = branches.size
    }

    lineages.push(branches.size)
    branches.push(Branch { node: study.add_node(age), age })
  }

  Genealogy { root: branches.size - 1, branches, rng }
}

// Returns the time until the first of several pairs meets.
fn wait(edit rng: random.Rng, pair_count: Int) -> F64 {
  -(1.0 - rng.float()).ln() * pair_time / F64(pair_count)
}

fn whole(generations: F64) -> Int { generations.to_int() else panic("a wait is finite") }

fn Genealogy.crosses(self, branch: Size, age: Int) -> Bool {
  @branches[branch].age < age and age < @branches[@branches[branch].parent else return true].age
}

// Returns a branch and an age on it, with every point of the tree equally likely.
fn Genealogy.random_point(edit self) -> (Size, Int) {
  loop {
    (branch, age) = (@rng.below(@branches.size), @rng.below(@branches[@root].age))
    if @crosses(branch, age + 1) or @branches[branch].age == age { return (branch, age) }
  }
}

fn Genealogy.random_node(edit self) -> Node { @branches[@random_point().0].node }

// Makes a different tree start at this position.
fn Genealogy.recombine(edit self, edit study: Study, position: Int) {
  (cut, cut_age) = @random_point()
  joint = @branches[cut].parent else panic("no point is above the root")
  sibling = @branches.find_where(
    branch => branch.parent == joint and branch.node != @branches[cut].node
  ) else panic("an ancestor has two children")

  // The ancestor above the cut leaves the tree, and its place in the list goes to the new one.
  @relink(edit study, sibling, @branches[joint].parent, position)
  @relink(edit study, cut, none, position)
  @relink(edit study, joint, none, position)

  var time = F64(cut_age + 1), target = cut
  while target == cut or target == joint or not @crosses(target, whole(time)) {
    time += wait(edit @rng, @branches.size)
    target = @rng.below(@branches.size)
  }

  age = whole(time)
  @branches[joint] = Branch {
    node: study.add_node(age),
    age,
    parent: @branches[target].parent,
    since: position,
  }

  for child in [target, cut] { @relink(edit study, child, joint, position) }
  @root = joint
  while @branches[@root].parent is some(parent) { @root = parent }
}

// Ends a branch's link at this position, and starts another.
fn Genealogy.relink(edit self, edit study: Study, at: Size, parent: Size?, position: Int) {
  branch = @branches[at]
  if branch.parent is some(above) and branch.since < position {
    study.links.push(Link {
      child: branch.node,
      parent: @branches[above].node,
      left: branch.since,
      right: position,
    })
  }

  @branches[at] = Branch { ..branch, parent, since: position }
}

fn Genealogy.end(edit self, edit study: Study, length: Int) {
  for at in 0..@branches.size { @relink(edit study, at, none, length) }
}
