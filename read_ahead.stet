// Notices a cursor that's asked for the carriers of one mutation after another, and works out the
// next few thousand lists on several threads. It's only for small trees.

import ./ancestry { Ancestry }
import ./carrier_finder { in_small_tree }
import ./clade_budget { CladeBudget }
import ./clades { Clades }
import ./link_table { Node }
import ./mutation_table { Mutation }
import ./tree { Tree }

// It reads no further ahead than the run has come, so at most half of the work is ever wasted.
const shortest_run = 2048
const part_count = 8

// The lists that wait are bounded both in number and in the nodes that they could hold.
const most_lists = 16_384
const most_nodes = 1 << 24

// A run can stray this many ranks, since the mutations of one site may be asked for in any order.
const leeway = 16

internal type ReadAhead {
  // The run of questions so far.
  run_start: Size = 0,
  run_size: Size = 0,

  // The carriers for the ranks from `first_rank` on. Each list is handed over once.
  first_rank: Size = 0,
  ready: List<List<Node>?> = [],
}

internal spec fn ReadAhead.is_of(self, ancestry: Ancestry) -> Bool {
  every at, list in @ready { is_for_rank(list, ancestry, @first_rank + at) }
}

spec fn is_for_rank(list: List<Node>?, ancestry: Ancestry, rank: Int) -> Bool {
  nodes = list else return true
  ancestry.mutations.order.get(rank) is some(number)
    and 0 <= number < ancestry.mutation_count()
    and ancestry.are_carriers(nodes, Mutation(number))
}

internal fn ReadAhead.new() -> ReadAhead { ReadAhead {} }

// Returns a mutation's carriers if they've been worked out, or if it's now worth doing so.
internal inline fn ReadAhead.carriers(
  edit self,
  ancestry: Ancestry,
  mutation: Mutation,
) -> List<Node>? {
  proved require @is_of(ancestry), ancestry.has_small_trees
  claim @is_of(ancestry), if result is some(nodes) { ancestry.are_carriers(nodes, mutation) }

  rank = ancestry.mutations.rank(mutation)
  if (rank - @run_start - @run_size).abs() > leeway { (@run_start, @run_size) = (rank, 0) }
  @run_size += 1
  if @run_size >= shortest_run
      and not @first_rank - 2 * leeway <= rank < @first_rank + @ready.size {
    @read(ancestry, rank)
  }

  edit list = @ready.get(rank - @first_rank) else return none
  list.take()
}

fn ReadAhead.read(edit self, ancestry: Ancestry, first: Size) {
  proved require ancestry.has_small_trees
  claim @is_of(ancestry)

  room = min(most_lists, most_nodes / max(1, ancestry.animals.size))
  count = min(min(room, @run_size), ancestry.mutation_count() - first)
  @first_rank = first
  @ready.clear()
  @ready.grow_to(count, none)
  @ready.parallel_chunks(count.ceil_div(part_count), (start, edit lists) => {
    read_part(ancestry, first + start, edit lists)
  })
}

simd fn read_part(ancestry: Ancestry, first: Size, edit lists: [List<Node>?]) {
  proved require ancestry.has_small_trees
  claim every at, list in lists { is_for_rank(list, ancestry, first + at) }

  (table, mutations) = (ancestry.table, ancestry.mutations)
  var tree = Tree(table, table.tree_at(mutations.position(mutations.ranked(first))))
  var budget = CladeBudget(ancestry, Clades(ancestry, tree))
  for at, edit list in lists {
    // Each list so far has the carriers of the mutation of its rank.
    invariant every done in 0..at { is_for_rank(lists[done], ancestry, first + done) }

    mutation = mutations.ranked(first + at)
    tree.move_to(table.tree_near(tree.index, mutations.position(mutation)))
    list = in_small_tree(ancestry, tree, none, edit budget, mutation)
  }
}
