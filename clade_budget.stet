// Decides, question by question, whether a small tree's sets of animals are worth bringing up to
// date.
//
// The sets answer far faster than a descent, but making them costs many descents, and so can the
// steps to a tree that's near. So each question is allowed the work of one and a half descents, and
// the sets get only what has been saved of that. No order of questions can cost more.

import ./ancestry { Ancestry }
import ./clades { Clades, work_to_make }
import ./nearness { is_near_for_counts }
import ./proofs/descent { is_view }
import ./tree { Tree }

internal type CladeBudget {
  // The sets that it has paid for, which may be those of an earlier question's tree.
  internal clades: Clades?,

  // Work is counted as in `Clades`. A step can overdraw this, and later questions repay it.
  savings: Int = 0,

  // Saving stops here, so that a long run in order doesn't pay for waste after it.
  most_savings: Int,

  // The tree of the last question.
  last_index: Size = 0,
}

internal spec fn CladeBudget.is_of(self, ancestry: Ancestry) -> Bool {
  if @clades is some(clades) { clades.is_of(ancestry) } else { true }
}

internal fn CladeBudget.new(ancestry: Ancestry, take clades: Clades?) -> CladeBudget {
  CladeBudget { clades, most_savings: 2 * work_to_make(ancestry) }
}

// Takes one question's allowance, and brings the sets up to its tree if the savings allow.
internal inline fn CladeBudget.prepare_for(edit self, ancestry: Ancestry, tree: Tree) {
  proved require @is_of(ancestry), is_view(ancestry, tree), ancestry.has_small_trees
  claim @is_of(ancestry)

  if @savings < @most_savings {
    @savings += work_to_descend(tree) + work_to_descend(tree) / 2
  }

  @catch_up(ancestry, tree)
  @last_index = tree.index
}

// Pays for a question whose tree the sets didn't reach.
internal inline fn CladeBudget.pay_for_descent(edit self, tree: Tree) {
  claim identical(@clades, old @clades)

  @savings -= work_to_descend(tree)
}

inline fn work_to_descend(tree: Tree) -> Int { tree.parents.size }

// Steps toward a tree that's near, or starts afresh at any other, as far as the savings allow.
inline fn CladeBudget.catch_up(edit self, ancestry: Ancestry, tree: Tree) {
  proved require @is_of(ancestry), is_view(ancestry, tree), ancestry.has_small_trees
  claim @is_of(ancestry)

  if edit @clades is some(clades) {
    if clades.index == tree.index { return }
    if is_near_for_counts(tree.table, clades.index, tree.index) {
      links = tree.table.links_between(clades.index, tree.index)
      if @savings > 0 {
        @savings -= links + clades.step_toward(ancestry, tree.index, @savings)
      }

      return
    }
  }

  @start_afresh(ancestry, tree)
}

fn CladeBudget.start_afresh(edit self, ancestry: Ancestry, tree: Tree) {
  proved require @is_of(ancestry), is_view(ancestry, tree), ancestry.has_small_trees
  claim @is_of(ancestry)

  // After a far jump, the next question may well be far too.
  is_near_last = is_near_for_counts(tree.table, @last_index, tree.index)
  if @savings < work_to_make(ancestry) or not is_near_last { return }
  @savings -= work_to_make(ancestry)
  @clades = Clades(ancestry, tree)
}
