// Why a view's rows cover its nodes in order, with no gaps, and so why a link's counts are right
// and the views are numbered in reading order.

part of deepthreads

// A view has the nodes from its start to its end, apart from those behind its links and
// fold rows.
spec fn Draft.start_of(self, view: Int) -> Int {
  if view == 0 { 0 } else { @node_at(view, 0) }
}

spec fn Draft.end_of(self, view: Int) -> Int {
  if view > 0 and opener_of(@views, view) is some(place) and row_at(@views, place) is some(row) {
    @start_of(view) + items_in(row)
  } else {
    @nodes.size
  }
}

// This is -1 for the top level.
spec fn Draft.view_of(self, at: Int) -> Int {
  if 0 <= at < @places.size { @places[at].view } else { -1 }
}

// Whether the view has the node's own row, or the link or fold row that the node starts.
spec fn Draft.has_row_in(self, view: Int, at: Int) -> Bool {
  (@view_of(at) == view and (not @hides(at) or @starts_fold(at)))
    or (starts_run(@nodes, @indents, @is_hidden, at)
      and @view_of(tree.parent_of(@nodes, at)) == view)
}

// A continuation view has just the nodes that its link counts.
proof fn view_is_a_run(draft: Draft, view: Int) {
  require draft.is_of_tree() and 0 < view < draft.views.size

  spec start = draft.start_of(view)
  claim starts_run(draft.nodes, draft.indents, draft.is_hidden, start)
    and draft.view_of(start) == view
  claim is_run(draft.nodes, draft.indents, draft.is_hidden, start, draft.end_of(view))
}

// A branch is in its top node's view, or in later ones.
proof fn branch_is_no_earlier(draft: Draft, top: Int, at: Int) {
  require draft.is_of_tree() and 0 <= top <= at < draft.nodes.size and at < draft.nodes[top].end
  claim draft.view_of(at) >= draft.view_of(top)
  decreases at

  if at > top {
    branch_is_no_earlier(draft, top, tree.parent_of(draft.nodes, at))
  }
}

// A run's siblings are all in one view, and their branches are there or in later ones.
proof fn run_is_no_earlier(draft: Draft, first: Int, end: Int, at: Int) {
  spec nodes = draft.nodes

  require draft.is_of_tree()
    and is_run(nodes, draft.indents, draft.is_hidden, first, end)
    and first <= at < end

  claim draft.view_of(at) >= draft.view_of(first)
  claim if tree.parent_of(nodes, at) < first { draft.view_of(at) == draft.view_of(first) }

  decreases at

  if tree.parent_of(nodes, at) >= first {
    run_is_no_earlier(draft, first, end, tree.parent_of(nodes, at))
  } else if at > first and nodes[at].previous_sibling is some(previous) {
    run_is_no_earlier(draft, first, end, previous)
  }
}

proof fn node_is_within_view(draft: Draft, at: Int) {
  require draft.is_of_tree() and 0 <= at < draft.nodes.size

  spec view = draft.view_of(at)
  claim draft.start_of(view) <= at < draft.end_of(view)

  decreases at

  if view > 0 {
    view_is_a_run(draft, view)
    if not is_moved(draft.indents, draft.is_hidden, at) {
      node_is_within_view(draft, tree.parent_of(draft.nodes, at))
    } else {
      run_shares_view(draft, at, draft.end_of(view))
      if not starts_run(draft.nodes, draft.indents, draft.is_hidden, at)
          and draft.nodes[at].previous_sibling is some(previous) {
        node_is_within_view(draft, previous)
      }
    }
  }
}

// The node that follows all those that a row stands for.
spec fn Draft.node_after(self, view: Int, row: Int) -> Int {
  if 0 <= view < @views.size and 0 <= row < @views[view].rows.size {
    @node_at(view, row) + items_in(@views[view].rows[row])
  } else {
    -1
  }
}

// A link or a fold row stands for a part of the branch of a node that's in the same view.
proof fn stand_in_is_within_branch(draft: Draft, view: Int, row: Int) {
  require draft.is_of_tree()
    and 0 <= view < draft.views.size
    and 0 <= row < draft.views[view].rows.size
  require draft.views[view].rows[row].content is not :item(_)

  spec at = draft.node_at(view, row)
  spec parent = tree.parent_of(draft.nodes, at)
  claim 0 <= parent < at < draft.node_after(view, row) <= draft.nodes[parent].end
  claim draft.view_of(parent) == view and draft.has_row_in(view, at)
  claim draft.views[view].rows[row].rails.incoming is not none
}

proof fn branch_is_within_view(draft: Draft, at: Int) {
  require draft.is_of_tree() and 0 <= at < draft.nodes.size

  spec view = draft.view_of(at)
  claim draft.start_of(view) <= at and draft.nodes[at].end <= draft.end_of(view)

  node_is_within_view(draft, at)
}

proof fn row_is_within_view(draft: Draft, view: Int, row: Int) {
  require draft.is_of_tree()
    and 0 <= view < draft.views.size
    and 0 <= row < draft.views[view].rows.size

  spec at = draft.node_at(view, row)
  claim draft.start_of(view) <= at < draft.node_after(view, row) <= draft.end_of(view)
  claim draft.has_row_in(view, at)

  if draft.views[view].rows[row].content is :item(_) {
    node_is_within_view(draft, at)
  } else {
    stand_in_is_within_branch(draft, view, row)
    branch_is_within_view(draft, tree.parent_of(draft.nodes, at))
  }
}

// Of the nodes behind a link or a fold row, only the first has a row in that view.
proof fn only_first_node_has_row(draft: Draft, view: Int, row: Int, hidden: Int) {
  require draft.is_of_tree()
    and 0 <= view < draft.views.size
    and 0 <= row < draft.views[view].rows.size

  spec (first, end) = (draft.node_at(view, row), draft.node_after(view, row))

  require first < hidden < end

  claim not draft.has_row_in(view, hidden)

  spec parent = tree.parent_of(draft.nodes, hidden)
  if draft.views[view].rows[row].content is :fold(_) {
    fold_hides_rest(draft, first, hidden)
  } else {
    run_is_no_earlier(draft, first, end, hidden)
    if parent >= first { run_is_no_earlier(draft, first, end, parent) }
  }
}

// No row leaves off partway through what a fold row stands for.
proof fn hidden_node_after_row_starts_fold(draft: Draft, view: Int, row: Int) {
  require draft.is_of_tree()
    and 0 <= view < draft.views.size
    and 0 <= row < draft.views[view].rows.size

  spec next = draft.node_after(view, row)

  require draft.hides(next)

  claim draft.starts_fold(next)

  hidden_node_is_behind_row(draft, next)
  spec at = draft.node_at(view, row)
  spec first = draft.node_at(draft.places[next].view, draft.places[next].row)
  prove at < next
  if first <= at {
    fold_hides_rest(draft, first, at)
  } else if first < next {
    if draft.views[view].rows[row].content is :fold(_) {
      fold_hides_rest(draft, at, first)
    } else {
      prove is_run(draft.nodes, draft.indents, draft.is_hidden, at, next)
    }
  }
}

proof fn next_node_has_row(draft: Draft, view: Int, row: Int) {
  spec nodes = draft.nodes

  require draft.is_of_tree()
    and 0 <= view < draft.views.size
    and 0 <= row < draft.views[view].rows.size

  spec next = draft.node_after(view, row)

  require next < draft.end_of(view)

  claim draft.has_row_in(view, next)

  row_is_within_view(draft, view, row)
  if draft.hides(next) { hidden_node_after_row_starts_fold(draft, view, row) }
  spec (start, end) = (draft.start_of(view), draft.end_of(view))
  spec (at, parent) = (draft.node_at(view, row), tree.parent_of(nodes, next))
  if parent < start {
    if view > 0 { run_is_no_earlier(draft, start, end, next) }
  } else {
    // The parent can't be in a later view, since it's above a node that's in this one.
    spec shown = if draft.views[view].rows[row].content is :item(_) {
      at
    } else {
      tree.parent_of(nodes, at)
    }

    prove parent <= shown < nodes[parent].end
    if view > 0 { run_is_no_earlier(draft, start, end, parent) }
    branch_is_no_earlier(draft, parent, shown)
    if nodes[next].previous_sibling is some(previous)
        and is_moved(draft.indents, draft.is_hidden, next) {
      prove previous <= shown
      branch_is_no_earlier(draft, previous, shown)
    }
  }
}

// Each row starts at the node where the one above it left off.
proof fn rows_leave_no_gap(draft: Draft, view: Int, row: Int) {
  require draft.is_of_tree()
    and 0 <= view < draft.views.size
    and 0 <= row < draft.views[view].rows.size

  spec next = draft.node_after(view, row)
  claim next
    == if row + 1 < draft.views[view].rows.size {
      draft.node_at(view, row + 1)
    } else {
      draft.end_of(view)
    }

  row_is_within_view(draft, view, row)
  if next < draft.end_of(view) { next_node_has_row(draft, view, row) }

  if row + 1 < draft.views[view].rows.size {
    row_is_within_view(draft, view, row + 1)
    if draft.node_at(view, row + 1) < next {
      only_first_node_has_row(draft, view, row, draft.node_at(view, row + 1))
    }
  }
}

// Of the nodes that a row of a continuation view stands for, just one with no rail heads the view.
proof fn row_adds_its_replies(draft: Draft, view: Int, row: Int) {
  require draft.is_of_tree()
    and 0 < view < draft.views.size
    and 0 <= row < draft.views[view].rows.size

  spec (start, at) = (draft.start_of(view), draft.node_at(view, row))
  spec next = draft.node_after(view, row)
  claim siblings_before(draft.nodes, start, next)
    == siblings_before(draft.nodes, start, at)
      + if draft.views[view].rows[row].rails.incoming is none { 1 } else { 0 }

  view_is_a_run(draft, view)
  row_is_within_view(draft, view, row)
  if draft.views[view].rows[row].content is :item(_) {
    run_is_no_earlier(draft, start, draft.end_of(view), at)
    if is_moved(draft.indents, draft.is_hidden, at) { run_shares_view(draft, at, at) }
  } else {
    stand_in_is_within_branch(draft, view, row)

    // All that the row stands for is below a node of this view, so none of it heads the view.
    no_siblings_between(draft.nodes, start, at, next)
  }
}

// The first `count` rows of a view account for its nodes up to the next row's.
proof fn rows_add_up(draft: Draft, view: Int, count: Int) {
  require draft.is_of_tree() and 0 < view < draft.views.size

  spec (rows, start) = (draft.views[view].rows, draft.start_of(view))

  require 0 <= count <= rows.size

  spec next = if count < rows.size { draft.node_at(view, count) } else { draft.end_of(view) }
  claim start + rows[..count].sum(row => items_in(row)) == next
  claim rows[..count].count(row => row.rails.incoming is none)
    == siblings_before(draft.nodes, start, next)

  decreases count

  if count > 0 {
    rows_add_up(draft, view, count - 1)
    rows_leave_no_gap(draft, view, count - 1)
    row_adds_its_replies(draft, view, count - 1)
  }
}

proof fn links_count_their_views(draft: Draft) {
  require draft.is_of_tree()
  claim links_have_right_counts(draft.views)

  prove every view in 1..draft.views.size {
    opener_of(draft.views, view) is some(place)
      and row_at(draft.views, place) is some(row)
      and row.content is :continuation(link)
      and counts_view(link, draft.views[view])
  } by {
    rows_add_up(draft, view, draft.views[view].rows.size)
  }
}

// Each row's node comes after all those that the rows above it stand for.
proof fn rows_above_add_up(draft: Draft, view: Int, index: Int) {
  require draft.is_of_tree()
    and 0 <= view < draft.views.size
    and 0 <= index < draft.views[view].rows.size

  claim draft.node_at(view, index)
    == draft.start_of(view) + draft.views[view].rows[..index].sum(row => items_in(row))

  decreases index

  if index > 0 {
    rows_above_add_up(draft, view, index - 1)
    rows_leave_no_gap(draft, view, index - 1)
  }
}

proof fn view_starts_where_it_is_read(draft: Draft, view: Int) {
  require draft.is_of_tree() and 0 <= view < draft.views.size
  claim items_before(draft.views, view) == draft.start_of(view)
  decreases view

  if opener_of(draft.views, view) is some(link) {
    view_starts_where_it_is_read(draft, link.view)
    rows_above_add_up(draft, link.view, link.row)
  }
}

proof fn views_are_numbered_in_order(draft: Draft) {
  require draft.is_of_tree() and draft.views_start_in_order()
  claim are_numbered_in_reading_order(draft.views)

  prove every view in 0..draft.views.size {
    items_before(draft.views, view) == draft.start_of(view)
  } by {
    view_starts_where_it_is_read(draft, view)
  }
}
