// Decides, question by question, whether a small tree's sets of animals are worth bringing up to
// date.
//
// The sets answer far faster than a descent, but making them costs many descents, and so can the
// steps to a tree that's near. So each question is allowed the work of one and a half descents, and
// the sets get only what has been saved of that. No order of questions can cost more.

import ./ancestry { Ancestry }
import ./carriers { is_at_mutation }
import ./clades { Clades, work_to_make }
import ./forest { Forest }
import ./link_table { Node }
import ./mutation_table { Mutation }
import ./proofs/descent { is_view }
import ./tree { Tree }

internal type CladeBudget {
  clades: Clades?,

  // Work is counted as in `Clades`. A step can overdraw this, and later questions repay it.
  savings: Int = 0,

  // Saving stops here, so that a long run in order doesn't pay for waste after it.
  most_savings: Int,

  // The tree of the last question.
  last_index: Size = 0,
}

internal spec fn CladeBudget.is_of(self, ancestry: Ancestry) -> Bool {
  if @clades is some(clades) { clades.is_of(ancestry) } else { true }
}

internal fn CladeBudget.new(ancestry: Ancestry, take clades: Clades?) -> CladeBudget {
  CladeBudget { clades, most_savings: 2 * work_to_make(ancestry) }
}

// The forest, if there is one, saves a descent from making its own.
internal inline fn CladeBudget.carriers(
  edit self,
  ancestry: Ancestry,
  tree: Tree,
  forest: Forest?,
  mutation: Mutation,
) -> List<Node> {
  proved require @is_of(ancestry),
    is_at_mutation(ancestry, tree, mutation),
    ancestry.has_small_trees
  proved require if forest is some(kept) { kept.parents == tree.parents }
  claim @is_of(ancestry), ancestry.are_carriers(result, mutation)

  ancestry.table.tenancy.prefetch_slot(ancestry.mutations.node(mutation))

  descent = tree.parents.size
  if @savings < @most_savings { @savings += descent + descent / 2 }
  @catch_up(ancestry, tree)
  @last_index = tree.index
  if edit @clades is some(clades) and clades.index == tree.index {
    return carriers.by_clades(ancestry, tree, edit clades, mutation)
  }

  @savings -= descent
  if forest is some(kept) {
    return carriers.by_descent(ancestry, tree, kept, mutation).carriers
  }

  carriers.by_new_forest(ancestry, tree, mutation)
}

// Steps toward a tree that's near, or starts afresh at any other, as far as the savings allow.
inline fn CladeBudget.catch_up(edit self, ancestry: Ancestry, tree: Tree) {
  proved require @is_of(ancestry), is_view(ancestry, tree), ancestry.has_small_trees
  claim @is_of(ancestry)

  if edit @clades is some(clades) {
    if clades.index == tree.index { return }
    links = tree.table.links_between(clades.index, tree.index)
    if are_few(links, tree) {
      if @savings > 0 {
        @savings -= links + clades.step_toward(ancestry, tree.index, @savings)
      }

      return
    }
  }

  @start_afresh(ancestry, tree)
}

fn CladeBudget.start_afresh(edit self, ancestry: Ancestry, tree: Tree) {
  proved require @is_of(ancestry), is_view(ancestry, tree), ancestry.has_small_trees
  claim @is_of(ancestry)

  // After a far jump, the next question may well be far too.
  is_near_last = are_few(tree.table.links_between(@last_index, tree.index), tree)
  if @savings < work_to_make(ancestry) or not is_near_last { return }
  @savings -= work_to_make(ancestry)
  @clades = Clades(ancestry, tree)
}

// Whether stepping past this many links is likely to be less work than making the sets afresh.
inline fn are_few(links: Int, tree: Tree) -> Bool { links <= 16 + tree.parents.size / 4 }
