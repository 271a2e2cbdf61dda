// Makes up a study, or times questions on one. The checks of its studies are in checks/.

import ancestry { Ancestry, Builder, Cursor, Mutation, Node, Region }
import io
import random
import ./genealogy
import ./questions { cut_narrowly, each_list, walk_down }
import ./study { StudyFile, Tables }

fn main() -> u8 {
  match Env.args() {
    ["simulate", path, animals, trees] => {
      (some(animal_count), some(tree_count)) =
        (animals.to_int(), trees.to_int()) else return usage()
      if animal_count < 2 or tree_count < 1 { return usage() }
      genealogy.simulate_study(animal_count, tree_count).save("{path}")
    }
    ["time", path] => time_study(StudyFile.open("{path}"))
    ["walk", path] => time_walks(StudyFile.open("{path}").built())
    ["cut", path] => time_cuts(StudyFile.open("{path}").built())
    else => return usage()
  }

  0
}

fn usage() -> u8 {
  Log.line("usage: bench simulate FILE ANIMALS TREES | bench time|walk|cut FILE")
  2
}

fn timed<T, E>(label: Str, work: fn() -> T fails E) -> T fails E {
  start = Clock.monotonic()
  answer = work()
  milliseconds = (Clock.monotonic() - start).float_seconds() * 1000.0
  io.print_error("{label.pad_end(32)}{milliseconds.to_fixed(1).pad_start(9)} ms")
  answer
}

// The times go to the log. A digest of each kind of answer is printed, for comparing two builds.
fn time_study(file: StudyFile) {
  var builder = timed("add", () => file.filled_builder())
  trees = timed("finish", () => replace(edit builder, Builder(1)).finish())
  Log.line("{trees.tree_count()} trees and {trees.link_count()} links in {trees.byte_size()} bytes")

  var rng = random.new(3)
  digests = [
    timed("slide each way", () => slide(trees)),
    timed("10,000 jumps", () => jump(trees, edit rng)),
    timed("1,000 whole trees", () => whole_trees(trees, edit rng)),
    timed("carriers of 1,000 mutations", () => some_carriers(trees, edit rng)),
    timed("carriers of every mutation", () => all_carriers(trees)),
    timed("every pair's distance", () => all_distances(trees)),
  ]

  for digest in digests { Console.print(digest.hex(16)) }
}

// Cuts to 20 animals, to half of them and to all: first the whole chromosome, and then each of a
// thousand windows. Last come narrow cuts. The times go to the log, and a digest of each scan's
// distances is printed.
fn time_cuts(trees: Ancestry) {
  count = trees.animals.size
  for size in [min(20, count), count / 2, count] {
    troop = List.filled_by(size, at => trees.animals[at * count / size])
    cut = timed("cut to {size} animals", () => trees.cut(troop))
    Log.line("{cut.tree_count()} trees and {cut.link_count()} links in {cut.byte_size()} bytes")
    timed("cut 1,000 windows", () => each_window(trees, troop, 1, _ => {}))
    var digest = u64(0)
    timed("the same, with distances", () => {
      each_window(trees, troop, 1, window => mix(edit digest, all_distances(window)))
    })

    Console.print(digest.hex(16))
    common = timed("cut with a minimum of 3", () => trees.cut(troop, min_carriers: 3))
    Log.line("{common.mutation_count()} mutations instead of {cut.mutation_count()}")
    timed("1,000 windows with a minimum", () => each_window(trees, troop, 3, _ => {}))
  }

  timed("1,000 narrow cuts", () => cut_narrowly(trees, 1))
}

fn each_window(trees: Ancestry, troop: [Node], min_carriers: Int, visit: fn(Ancestry)) {
  width = trees.length.ceil_div(1000)
  for left in 0..trees.length by width {
    visit(trees.cut(troop, [Region { left, right: min(left + width, trees.length) }], min_carriers))
  }
}

// Walks down every tree. The time goes to the log, and how many nodes it met is printed.
fn time_walks(trees: Ancestry) {
  Console.print("{timed("walk down every tree", () => walk_down(trees))}")
}

fn mix(edit digest: u64, number: u64) { digest = digest *% 1_000_003 +% number }

fn mix_ancestor(edit digest: u64, cursor: Cursor) {
  if cursor.common_ancestor(0, 1) is some(node) { mix(edit digest, u32(node)) }
}

// It reads only a few of the nodes, so that the time is the package's.
fn mix_carriers(edit digest: u64, nodes: [Node]) {
  mix(edit digest, u64(nodes.size))
  if nodes.is_empty() { return }
  for at in [0, nodes.size / 2, nodes.size - 1] { mix(edit digest, u32(nodes[at])) }
}

fn slide(trees: Ancestry) -> u64 {
  var cursor = trees.first_tree(), digest = u64(0)
  loop {
    mix_ancestor(edit digest, cursor)
    if not cursor.next() { break }
  }

  loop {
    mix_ancestor(edit digest, cursor)
    if not cursor.previous() { return digest }
  }
}

fn jump(trees: Ancestry, edit rng: random.Rng) -> u64 {
  var cursor = trees.first_tree(), digest = u64(0)
  for _ in 0..10_000 {
    cursor.seek(rng.below(trees.length))
    mix_ancestor(edit digest, cursor)
  }

  digest
}

fn whole_trees(trees: Ancestry, edit rng: random.Rng) -> u64 {
  var digest = u64(0)
  for _ in 0..1000 {
    for (child, parent) in trees.tree_at(rng.below(trees.length)).pairs() {
      mix(edit digest, (u64(u32(child)) << 32) | u32(parent))
    }
  }

  digest
}

fn some_carriers(trees: Ancestry, edit rng: random.Rng) -> u64 {
  var digest = u64(0)
  for _ in 0..1000 {
    mix_carriers(edit digest, trees.carriers(Mutation(rng.below(trees.mutation_count()))))
  }

  digest
}

fn all_carriers(trees: Ancestry) -> u64 {
  var digest = u64(0)
  each_list(trees, (_, carriers) => mix_carriers(edit digest, carriers))
  digest
}

fn all_distances(trees: Ancestry) -> u64 {
  distances = trees.distances()
  var digest = u64(0)
  for at, a in trees.animals {
    for b in trees.animals[at + 1..] {
      if distances.mean(a, b) is some(mean) { mix(edit digest, mean.bits()) }
    }
  }

  digest
}
