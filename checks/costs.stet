// Draws studies, and checks that a question costs about what an equal one does.

import ancestry { Ancestry, Builder, Cursor, Link, Mutation, Node, Place, Region }
import random
import ../bench/genealogy { simulate_pedigree, simulate_study }
import ../bench/questions { cut_narrowly, each_list, walk_down }
import ../bench/study { Study, Tables }
import ./verdict { check, check_time }

fn main() {
  var rng = random.new(1)
  for _ in 0..4 { check_gaps(edit rng) }
  for _ in 0..4 { check_extinct_lines(edit rng) }
  check_against_cut("a pedigree of 5,000 generations", simulate_pedigree(200, 5000).built(), 4)
  check_branch_by_branch()
  for animal_count in [100, 1000, 4000, 5000] {
    check_orders(simulate_study(animal_count, 20_000).built(), edit rng)
  }

  check_orders(simulate_pedigree(50, 400).built(), edit rng)
  for (length, site_size) in [(20_000, 1), (300, 60)] {
    check_orders(restless_ladder(2000, length, site_size, edit rng).built(), edit rng)
  }

  check_right_to_left()
  check_walks()
  check_narrow_cuts()
}

// Gaps add no more to the cost of distances than reading the links that they split.
fn check_gaps(edit rng: random.Rng) {
  study = simulate_study(rng.between(500, 1500), rng.between(1000, 10_000))
  ends = rng.sample(List.filled_by(study.length, at => at), 2 * rng.between(100, 500)).sorted()
  regions =
    List.filled_by(ends.size / 2, at => Region { left: ends[2 * at], right: ends[2 * at + 1] })
  (whole, gapless) = (study.built(), clipped(study, regions, false).built())
  expected = gapless.distances()
  for trees in [whole.cut(whole.animals, regions), clipped(study, regions, true).built()] {
    question = "the distances of {trees.animals.size} animals on {regions.size} regions"
    check_time(
      question,
      5,
      () => _ = (gapless.distances(), trees.links()),
      () => _ = trees.distances(),
    )
    distances = trees.distances()
    for a in trees.animals {
      check(trees.animals.all(b => distances.mean(a, b) == expected.mean(a, b)), question)
    }
  }
}

// Returns just the links in some regions, either where they were or with the regions end to end.
fn clipped(study: Study, regions: [Region], has_gaps: Bool) -> Study {
  var links = List<Link>(), covered = 0
  for region in regions {
    shift = if has_gaps { 0 } else { region.left - covered }
    for link in study.links {
      (left, right) = (max(link.left, region.left), min(link.right, region.right))
      if left < right {
        links.push(Link { ..link, left: left - shift, right: right - shift })
      }
    }

    covered += region.right - region.left
  }

  Study { ..study, length: if has_gaps { study.length } else { covered }, links, places: [] }
}

// Ancestors who left no animal add little to the cost of carriers, whatever shape they make.
fn check_extinct_lines(edit rng: random.Rng) {
  animal_count = rng.between(20, if rng.chance(0.5) { 200 } else { 6000 })
  var study = simulate_study(animal_count, rng.between(10_000, 20_000))
  for _ in 0..rng.between(1, 4) { add_extinct_family(edit study, edit rng) }

  // The cut may have small trees, whose carriers take a tenth of the time of walking down.
  check_against_cut("{animal_count} animals with extinct relatives", study.built(), 16)
  (size, generations) = (rng.between(20, 200), rng.between(1000, 1500))
  check_against_cut(
    "a pedigree of {size} by {generations}",
    simulate_pedigree(size, generations).built(),
    4,
  )
}

// Its founder is the sibling of an animal in every tree. It may be a line, a star or a bush.
fn add_extinct_family(edit study: Study, edit rng: random.Rng) {
  (size, first) = (rng.between(20_000, 40_000), study.ages.size)
  (parent_count, reach) = [(size, 1), (1, size), (size, size)][rng.below(3)]
  for edit age in study.ages[study.animal_count..] { age += size }
  for at in 0..size {
    child = study.add_node(size - at)
    if at == 0 { continue }
    parent = Node(first + rng.between(max(0, at - reach), min(at, parent_count) - 1))
    study.links.push(Link { child, parent, left: 0, right: study.length })
  }

  sibling = Node(rng.below(study.animal_count))
  for link in study.links.filter(link => link.child == sibling) {
    study.links.push(Link { ..link, child: Node(first) })
  }
}

// A study's carriers cost about as much as cutting it to all its animals and asking that.
fn check_against_cut(shape: Str, trees: Ancestry, most_times: Int) {
  question = "the carriers in {shape}"
  check_time(
    question,
    most_times,
    () => each_list(trees.cut(trees.animals), (_, _) => {}),
    () => each_list(trees, (_, _) => {}),
  )

  cut = trees.cut(trees.animals)
  var cursor = cut.first_tree()
  each_list(trees, (mutation, carriers) => {
    expected = if cut.mutation_from_original(mutation) is some(own) {
      cursor.carriers(own)
    } else {
      []
    }

    check(carriers == expected.map(animal => cut.original_node(animal)), question)
  })
}

fn check_branch_by_branch() {
  var study = simulate_study(4000, 20_000)
  study.places.sort_by(place => place.node)
  by_number = List.filled_by(study.places.size, number => Mutation(number))
  check_against_study("branch by branch", study.built(), by_number, false)
}

// Each order asks for one mutation or a few in a row, and then skips some or very many, either way.
fn check_orders(trees: Ancestry, edit rng: random.Rng) {
  var in_order = List<Mutation>()
  each_list(trees, (mutation, _) => in_order.push(mutation))
  for number in 0..8 {
    scale = 10.pow(1 + number / 2)
    (run, skip) =
      (if number % 2 == 0 { 1 } else { rng.between(2, 16) }, rng.between(scale / 2, scale))
    direction = if rng.chance(0.5) { 1 } else { -1 }
    asked = List.filled_by(2_000_000 / trees.first_tree().pairs().size, at => {
      in_order[(direction * (at / run * skip + at)).floor_mod(in_order.size)]
    })

    order = "in runs of {run} that are {direction * skip} apart"
    check_against_study(order, trees, asked, false)
    check_against_study("{order}, keeping children", trees, asked, true)
  }
}

// Returns one tree, in which each ancestor joins one more animal than the last.
fn ladder(animal_count: Size, length: Size) -> Study {
  var study = Study { length, animal_count, tree_count: 1, ages: List.filled(animal_count, 0) }
  var top = Node(0)
  for animal in 1..animal_count {
    parent = study.add_node(animal)
    for child in [top, Node(animal)] {
      study.links.push(Link { child, parent, left: 0, right: length })
    }

    top = parent
  }

  study
}

// One animal goes from end to end of a deep tree at every position, so each step changes many sets.
fn restless_ladder(
  animal_count: Size,
  length: Size,
  site_size: Size,
  edit rng: random.Rng,
) -> Study {
  var study = ladder(animal_count, length)
  study.links.retain(link => link.child != 0)
  study.tree_count = length
  (bottom, top) = (Node(animal_count), Node(study.ages.size - 1))
  for left in 0..length {
    parent = if left % 2 == 0 { top } else { bottom }
    study.links.push(Link { child: 0, parent, left, right: left + 1 })
    for _ in 0..site_size {
      study.places.push(Place { position: left, node: Node(rng.below(study.ages.size)) })
    }
  }

  study
}

// A cursor takes at most about twice as long as the study itself, and gives the same lists.
fn check_against_study(order: Str, trees: Ancestry, asked: [Mutation], keeps_children: Bool) {
  question = "the carriers among {trees.animals.size} animals, {order}"
  var start = trees.first_tree()
  if keeps_children { start.keep_children() }
  check_time(question, 3, () => ask_study(trees, asked), () => ask_cursor(copy start, asked))
  for mutation in asked {
    check(start.carriers(mutation) == trees.carriers(mutation), question)
  }
}

fn ask_study(trees: Ancestry, asked: [Mutation]) {
  for mutation in asked { _ = trees.carriers(mutation) }
}

fn ask_cursor(take cursor: Cursor, asked: [Mutation]) {
  for mutation in asked { _ = cursor.carriers(mutation) }
}

// The same tree is given 50,000 times. What a Builder holds meanwhile is tested in builder.tests.
fn check_right_to_left() {
  study = ladder(1000, 1_000_000)
  empty = Study { ..study, links: [] }.filled_builder()
  pairs = study.links.map(link => (link.child, link.parent))
  lefts = List.filled_by(50_000, at => 20 * at)
  check_time(
    "whole trees from right to left",
    4,
    () => add_ladders(empty, pairs, lefts),
    () => add_ladders(empty, pairs, lefts.reversed()),
  )
}

fn add_ladders(take builder: Builder, pairs: [(Node, Node)], lefts: [Int]) {
  for left in lefts { builder.add_tree(left, left + 20, pairs) }
  trees = builder.finish()
  check(trees.tree_count() == 1 and trees.link_count() == 1998, "the links of a ladder")
}

// A node costs about the same to walk past in trees of any size. A search of the whole tree for
// each node takes over 20 times as long. Each walk meets about 2 million, and the last is past the
// limit on small trees.
fn check_walks() {
  small = simulate_study(10, 105_000).built()
  check(walk_down(small) == 1_995_000, "the nodes of small trees")
  for (animal_count, tree_count, met) in [(1000, 1000, 1_999_000), (5000, 200, 1_999_800)] {
    large = simulate_study(animal_count, tree_count).built()
    question = "walking down trees of {animal_count} animals"
    check_time(question, 5, () => _ = walk_down(small), () => _ = walk_down(large))
    check(walk_down(large) == met, question)
  }
}

// A narrow cut costs about the same in a long study as in a short one. Filling a list of the long
// study's nodes for each cut takes about 20 times as long.
fn check_narrow_cuts() {
  (short, long) = (simulate_study(40, 1000).built(), simulate_study(40, 2_000_000).built())
  for minimum in [1, 2] {
    check_time(
      "narrow cuts with a minimum of {minimum}",
      5,
      () => cut_narrowly(short, minimum),
      () => cut_narrowly(long, minimum),
    )
  }
}
