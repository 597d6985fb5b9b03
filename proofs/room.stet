// Carries what's known of the nodes' indents over to the items' rows.

part of deepthreads

proof fn insets_follow_steps(
  items: [Item],
  thread: Tree,
  draft: Draft,
  layout: Layout,
  screen: Int,
  steps: Steps,
) {
  require draft.is_layout_of(items, thread, layout) and draft.hides_nothing()
  require indent.follow_the_rules(draft.nodes, draft.indents, screen, steps)
  require indent.are_lined_up(draft.nodes, draft.indents)
  claim indents_only_at_forks(items, layout, steps)
  claim siblings_line_up(items, layout)
}

proof fn narrowest_is_least(
  items: [Item],
  thread: Tree,
  draft: Draft,
  layout: Layout,
  screen: Int,
  narrow: Int,
  at: Int,
) {
  require draft.is_layout_of(items, thread, layout)
    and draft.hides_nothing()
    and 0 <= at < draft.nodes.size
  require indent.move_only_for_room(draft.nodes, draft.indents, screen, narrow)
  claim narrowest_inset(items, layout.places, draft.nodes[at].item, narrow)
    == indent.least_inset(draft.nodes, at, screen, narrow)
  decreases at

  if draft.nodes[at].parent is some(parent) {
    narrowest_is_least(items, thread, draft, layout, screen, narrow, parent)
  }
}

proof fn moves_are_needed(
  items: [Item],
  thread: Tree,
  draft: Draft,
  layout: Layout,
  screen: Int,
  narrow: Int,
) {
  require draft.is_layout_of(items, thread, layout) and draft.hides_nothing()
  require indent.move_only_for_room(draft.nodes, draft.indents, screen, narrow)
  claim moves_only_what_cannot_fit(items, layout, screen, narrow)

  prove every at, node in draft.nodes {
    narrowest_inset(items, layout.places, node.item, narrow)
      == indent.least_inset(draft.nodes, at, screen, narrow)
  } by {
    narrowest_is_least(items, thread, draft, layout, screen, narrow, at)
  }
}

// If an item's replies fit at an inset, then so do its node's.
proof fn fit_is_room(
  items: [Item],
  thread: Tree,
  draft: Draft,
  layout: Layout,
  screen: Int,
  narrow: Int,
  parent: Int,
  inset: Int,
) {
  spec (nodes, indents) = (draft.nodes, draft.indents)

  require draft.is_layout_of(items, thread, layout)
    and draft.hides_nothing()
    and 0 <= parent < nodes.size
  require replies_fit_at(items, layout, nodes[parent].item, inset, screen, narrow)

  claim indent.replies_have_room(nodes, indents, screen, narrow, parent, inset)

  decreases nodes.size - parent

  prove every at, node in nodes {
    if indent.stays_with(nodes, indents, at, parent) {
      fits_at(items[node.item], inset, screen)
        and indent.replies_have_room(
          nodes,
          indents,
          screen,
          narrow,
          at,
          inset + if node.is_fork { narrow } else { 0 },
        )
    }
  } by {
    fit_is_room(
      items,
      thread,
      draft,
      layout,
      screen,
      narrow,
      at,
      inset + if node.is_fork { narrow } else { 0 },
    )
  }
}

proof fn steps_are_widest(
  items: [Item],
  thread: Tree,
  draft: Draft,
  layout: Layout,
  screen: Int,
  steps: Steps,
) {
  spec (nodes, indents) = (draft.nodes, draft.indents)

  require draft.is_layout_of(items, thread, layout)
    and draft.hides_nothing()
    and indent.are_widest(nodes, indents, screen, steps)

  claim takes_widest_steps(items, layout, screen, steps)

  prove every at, node in nodes {
    if node.parent is some(parent)
        and replies_fit_at(
          items,
          layout,
          nodes[parent].item,
          indents[at].inset + 1,
          screen,
          steps.narrow,
        ) {
      indent.replies_have_room(nodes, indents, screen, steps.narrow, parent, indents[at].inset + 1)
    }
  } by {
    fit_is_room(
      items,
      thread,
      draft,
      layout,
      screen,
      steps.narrow,
      tree.parent_of(nodes, at),
      indents[at].inset + 1,
    )
  }
}
