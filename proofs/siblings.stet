// Why siblings are read in the order that they were listed in.

part of deepthreads

spec fn Draft.is_of_tree(self) -> Bool {
  @is_complete() and tree.is_in_reading_order(@nodes) and tree.has_exact_branches(@nodes)
}

// The moved nodes of a view are its first node and the siblings that follow that one.
proof fn run_shares_view(draft: Draft, at: Int, sibling: Int) {
  spec (nodes, places) = (draft.nodes, draft.places)

  require draft.is_of_tree() and is_moved(draft.indents, at)

  spec first = draft.owner_at(places[at].view, 0)
  claim 0 <= first <= at and nodes[first].parent == nodes[at].parent
  claim if first <= sibling <= at and nodes[sibling].parent == nodes[at].parent {
    is_moved(draft.indents, sibling) and places[sibling].view == places[at].view
  }

  decreases at

  if not starts_run(nodes, draft.indents, at) and nodes[at].previous_sibling is some(previous) {
    run_shares_view(draft, previous, sibling)
  }
}

proof fn siblings_stay_in_order(items: [Item], thread: Tree, draft: Draft, layout: Layout) {
  require draft.is_layout_of(items, thread, layout) and draft.is_of_tree()
  require tree.keeps_sibling_order(draft.nodes)
  claim keeps_order_of_siblings(items, layout)

  prove every a, one in items {
    every b, other in items {
      if a < b and one.parent == other.parent { is_read_before(layout, a, b) }
    }
  } by {
    spec (earlier, later) = (thread.positions[a], thread.positions[b])
    prove draft.nodes[earlier].parent == draft.nodes[later].parent and earlier < later
    if is_moved(draft.indents, earlier) { run_shares_view(draft, earlier, earlier) }
    if is_moved(draft.indents, later) { run_shares_view(draft, later, earlier) }
  }
}
