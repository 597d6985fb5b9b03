// Carries what's known of the nodes' indents over to the items' rows.

part of deepthreads

proof fn narrowest_is_least(
  items: [Item],
  thread: Tree,
  draft: Draft,
  layout: Layout,
  screen: Int,
  narrow: Int,
  at: Int,
) {
  require draft.is_layout_of(items, thread, layout) and 0 <= at < draft.nodes.size
  require indent.move_only_for_room(draft.nodes, draft.indents, screen, narrow)
  claim narrowest_inset(items, layout.places, draft.nodes[at].item, narrow)
    == indent.least_inset(draft.nodes, at, screen, narrow)
  decreases at

  if draft.nodes[at].parent is some(parent) {
    narrowest_is_least(items, thread, draft, layout, screen, narrow, parent)
  }
}

proof fn moves_are_needed(
  items: [Item],
  thread: Tree,
  draft: Draft,
  layout: Layout,
  screen: Int,
  narrow: Int,
) {
  require draft.is_layout_of(items, thread, layout)
  require indent.move_only_for_room(draft.nodes, draft.indents, screen, narrow)
  claim moves_only_what_cannot_fit(items, layout, screen, narrow)

  prove every at, node in draft.nodes {
    narrowest_inset(items, layout.places, node.item, narrow)
      == indent.least_inset(draft.nodes, at, screen, narrow)
  } by {
    narrowest_is_least(items, thread, draft, layout, screen, narrow, at)
  }
}
