// Whether a tree is near enough to step to, for each thing that follows trees along the chromosome.
//
// Stepping takes work for each link that changes on the way. So a tree is near if those are no more
// than the work of starting afresh, counted in such changes. That work differs from one follower to
// another, and so does the work of a change. No answer depends on these estimates.

import ./link_table { LinkTable }

// Starting afresh takes new memory however small the tree is, so this many changes are always few.
const few_links = 16

// For a cursor's Tree. A neighbor is always near, since a slide has to leave the lasting links
// alone.
//
// As measured, writing a link costs about one change. The rest is for clearing the slots and
// finding the links. It errs on the high side, since a jump may only write a tree whole if that's
// less work.
internal inline fn is_near_for_parents(table: LinkTable, from: Size, to: Size) -> Bool {
  (to - from).abs() <= 1
    or table.links_between(from, to) <= table.tree_size(to) + table.tenancy.slot_count / 4 + 64
}

// For Clades and a Headcount, which know what's below each slot. Starting afresh passes each slot
// once, but one change can climb past several. So a change counts as four slots.
internal inline fn is_near_for_counts(table: LinkTable, from: Size, to: Size) -> Bool {
  table.links_between(from, to) <= few_links + table.tenancy.slot_count / 4
}

// For a LiveForest. It starts afresh by just copying the cursor's forest, which is much less work
// for each slot than counting is. So a change counts as sixteen slots.
internal inline fn is_near_for_live_links(table: LinkTable, from: Size, to: Size) -> Bool {
  table.links_between(from, to) <= few_links + table.tenancy.slot_count / 16
}
