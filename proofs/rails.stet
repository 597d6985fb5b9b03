// Why the rails join up from row to row, and so are drawn all the way from a parent to its replies.

part of deepthreads

// The rails that have to come down to a node's row, link or fold row: its parent's, and those that
// pass that.
spec fn Draft.rails_down_to(self, view: Int, at: Int) -> [Size] {
  parent = tree.parent_of(@nodes, at)
  if 0 <= parent < @indents.size and @view_of(parent) == view {
    rails_passing(@nodes, @indents, parent) + [@indents[parent].inset]
  } else {
    []
  }
}

proof fn passing_rails_are_clear(draft: Draft, at: Int) {
  require draft.is_of_tree() and draft.forks_are_indented() and 0 <= at < draft.nodes.size
  claim are_left_of(rails_passing(draft.nodes, draft.indents, at), draft.indents[at].inset)
  decreases at

  if draft.nodes[at].parent is some(parent) { passing_rails_are_clear(draft, parent) }
}

// The rails that pass a node are just those that the node after its branch needs.
proof fn passing_rails_lead_on(draft: Draft, at: Int) {
  spec nodes = draft.nodes

  require draft.is_of_tree() and 0 <= at < nodes.size and not draft.hides(at)

  claim rails_passing(nodes, draft.indents, at)
    == draft.rails_down_to(draft.view_of(at), nodes[at].end)

  decreases at

  spec (parent, next_parent) = (tree.parent_of(nodes, at), tree.parent_of(nodes, nodes[at].end))
  if is_moved(draft.indents, draft.is_hidden, at) {
    if next_parent >= 0 { branch_is_no_earlier(draft, next_parent, parent) }
  } else if next_parent < parent {
    // This is the last reply, so its parent's branch ends where its own does.
    prove nodes[parent].end == nodes[at].end
    passing_rails_lead_on(draft, parent)
  }
}

// This and the next lemma describe both edges of a row in the same terms, so that they can be
// matched.
proof fn rails_enter_row(draft: Draft, view: Int, index: Int) {
  require draft.is_of_tree() and draft.forks_are_indented() and draft.rows_have_rails()
  require 0 <= view < draft.views.size and 0 <= index < draft.views[view].rows.size

  spec (row, at) = (draft.views[view].rows[index], draft.node_at(view, index))
  claim rails_above(row) == draft.rails_down_to(view, at)
  claim has_clear_rails(row)

  passing_rails_are_clear(draft, at)
  if draft.nodes[at].parent is some(parent) { passing_rails_are_clear(draft, parent) }
}

proof fn rails_leave_row(draft: Draft, view: Int, index: Int) {
  require draft.is_of_tree() and draft.rows_have_rails()
  require 0 <= view < draft.views.size and 0 <= index < draft.views[view].rows.size

  spec (row, at) = (draft.views[view].rows[index], draft.node_at(view, index))
  spec next = draft.node_after(view, index)
  claim rails_below(row) == draft.rails_down_to(view, next)

  if row.content is :item(_) {
    passing_rails_lead_on(draft, at)
  } else {
    spec parent = tree.parent_of(draft.nodes, at)
    passing_rails_lead_on(draft, parent)
    if not row.rails.has_outgoing { prove draft.nodes[parent].end == next }
  }
}

proof fn no_rail_leaves_view(draft: Draft, view: Int) {
  require draft.is_of_tree() and 0 <= view < draft.views.size
  claim draft.rails_down_to(view, draft.start_of(view)).size == 0
  claim draft.rails_down_to(view, draft.end_of(view)).size == 0

  if view > 0 {
    view_is_a_run(draft, view)
    spec home = tree.parent_of(draft.nodes, draft.start_of(view))
    spec next_parent = tree.parent_of(draft.nodes, draft.end_of(view))
    if next_parent >= 0 { branch_is_no_earlier(draft, next_parent, home) }
  }
}

proof fn view_is_joined_up(draft: Draft, view: Int) {
  require draft.is_of_tree() and draft.forks_are_indented() and draft.rows_have_rails()
  require 0 <= view < draft.views.size

  spec rows = draft.views[view].rows
  claim are_joined_up(rows)

  no_rail_leaves_view(draft, view)
  prove every index, row in rows {
    has_clear_rails(row)
      and rails_above(row) == draft.rails_down_to(view, draft.node_at(view, index))
  } by {
    rails_enter_row(draft, view, index)
  }

  prove every index, row in rows {
    if index + 1 < rows.size {
      rails_below(row) == rails_above(rows[index + 1])
    } else {
      rails_below(row).size == 0
    }
  } by {
    rails_leave_row(draft, view, index)
    rows_leave_no_gap(draft, view, index)
  }
}

proof fn views_are_joined_up(draft: Draft) {
  require draft.is_of_tree() and draft.forks_are_indented() and draft.rows_have_rails()
  claim rails_join_up(draft.views)

  prove every view, each in draft.views { are_joined_up(each.rows) } by {
    view_is_joined_up(draft, view)
  }
}

// Going up from `foot`, each row that the rail enters has it come from the row above.
proof fn rail_leaves_row(views: [View], foot: Place, top: Place, index: Int) {
  require links_each_view_once(views) and rails_join_up(views) and hangs_from(views, foot, top)
  require fold_rows_end_their_rails(views)
  require top.row <= index < foot.row

  spec rows = views[foot.view].rows
  claim rails_below(rows[index]).has(rows[top.row].inset)

  decreases foot.row - index

  if index + 1 < foot.row { rail_leaves_row(views, foot, top, index + 1) }
}

proof fn rail_is_drawn(views: [View], foot: Place, top: Place) {
  require links_each_view_once(views) and rails_join_up(views) and hangs_from(views, foot, top)
  require fold_rows_end_their_rails(views)
  claim is_drawn_between(views, top, foot)

  spec rows = views[foot.view].rows
  rail_leaves_row(views, foot, top, top.row)  // So the top row has an outgoing rail.
  prove every index, row in rows {
    if top.row < index < foot.row { carries(row, rows[top.row].inset) }
  } by {
    rail_leaves_row(views, foot, top, index)
  }
}

proof fn joined_rails_are_drawn(items: [Item], layout: Layout) {
  require links_each_view_once(layout.views)
    and fold_rows_end_their_rails(layout.views)
    and rails_join_up(layout.views)
    and rails_lead_to_parents(items, layout)
  claim rails_are_drawn(items, layout)

  prove every at, item in items {
    if item.parent is some(parent)
        and not is_folded_away(layout, parent)
        and stand_in_for(layout.views, layout.places[at]) is some(foot) {
      is_drawn_between(layout.views, layout.places[parent], foot)
    }
  } by {
    if item.parent is some(parent)
        and not is_folded_away(layout, parent)
        and stand_in_for(layout.views, layout.places[at]) is some(foot) {
      rail_is_drawn(layout.views, foot, layout.places[parent])
    }
  }
}
