// Turns a tree's nodes into views of rows.

part of deepthreads

// What has been decided before any row is made. `indents` and `is_hidden` go by node.
data Plan { nodes: [Node], indents: [Indent], is_hidden: [Bool], screen: Size, near_rows: Size }

// A reply stays in its parent's view, moves to a continuation view, or is hidden by a fold.
type Fate = stays | moves | hidden

// Consecutive siblings with the same fate. If they move or are hidden, one row stands in for them.
// With their branches, the `replies` come to `items`.
data Group { replies: Size, items: Size, has_later_sibling: Bool }

// A layout whose `places` are in the order of the nodes, and not yet of the items. For the proofs,
// `row_nodes` has a node for each row: the one that it shows, or the first that it stands in for.
data Placed { views: List<View>, places: List<Place>, row_nodes: ProofOnly<List<List<Size>>> }

// Lays out a tree whose folds have been checked. It can't fail, so `lay_out` can share it with
// `lay_out_folded` and have no bad fold to handle.
fn arrange(
  items: [Item],
  thread: Tree,
  folds: [Fold],
  width: Size,
  steps: Steps,
  near_rows: Size,
) -> Layout {
  proved require tree.is_tree_of(items, thread) and tree.is_in_reading_order(thread.nodes)
  proved require tree.has_exact_branches(thread.nodes) and tree.keeps_sibling_order(thread.nodes)
  proved require folds_name_items(items, folds)
  claim is_folded_layout(items, folds, result, width, steps, near_rows)
  claim rows_follow_indents(thread, indent.indent(thread.nodes, width, steps), result)

  is_hidden = folding.hidden_nodes(items, thread, folds)
  indents = indent.indent(thread.nodes, width, steps)
  plan = Plan { nodes: thread.nodes, indents, is_hidden, screen: width, near_rows }
  by_node = place_nodes(plan)
  places = thread.positions.map(at => by_node.places[at])
  spec draft = draft_of(plan, by_node)
  layout = Layout { views: take by_node.views, places }
  proof {
    steps_indent_forks(items, thread, draft, width, steps)
    rails_find_parents(items, thread, draft, layout)
    siblings_stay_in_order(items, thread, draft, layout)
    runs_move_together(items, thread, draft, layout)
    links_count_their_views(draft)
    views_are_numbered_in_order(draft)
    views_are_joined_up(draft)
    joined_rails_are_drawn(items, layout)
    fold_rows_count_their_items(items, thread, draft, layout)
    if folds.is_empty() {
      insets_follow_steps(items, thread, draft, layout, width, steps)
      steps_are_widest(items, thread, draft, layout, width, steps)
      moves_are_needed(items, thread, draft, layout, width, steps.narrow)
    }
  }

  layout
}

// Gives each node a place: a row of its own, or the fold row that it's behind. The nodes are in
// reading order, so a reply's parent and earlier siblings already have theirs, and each new row
// goes at the bottom of its view.
fn place_nodes(plan: Plan) -> Placed {
  proved require can_place(plan)
  claim has_placed(plan, result, plan.nodes.size)

  main_view = View { rows: [], opened_from: none }
  var placed = Placed { views: [main_view], places: [], row_nodes: proof_only([[]]) }
  for at, node in plan.nodes {
    invariant has_placed(plan, placed, at)  // Each of the four ways to add a node keeps this.

    match node.parent {
      none => placed.add_top_level(plan, at)
      some(parent) => match plan.fate_of(at) {
        :stays => placed.add_below_parent(plan, at, parent)
        :moves => placed.add_to_continuation(plan, at, parent)
        :hidden => placed.add_behind_fold_row(plan, at, parent)
      }
    }
  }

  placed
}

fn Placed.add_top_level(edit self, plan: Plan, at: Size) {
  proved require is_up_to(plan, self, at) and plan.nodes[at].parent is none
  claim has_placed(plan, self, at + 1)

  place = @add_row(0, at, plan.item_row(at))
  @places.push(place)
  proof check_each_rule(plan, old self, self)
}

// The reply hangs from its parent's rail. The rails that pass the parent pass the reply too, and so
// does the parent's own if it goes on to a later sibling.
fn Placed.add_below_parent(edit self, plan: Plan, at: Size, parent: Size) {
  proved require is_up_to(plan, self, at) and plan.nodes[at].parent == parent
  proved require not plan.is_hidden[at] and not plan.indents[at].restarts
  claim has_placed(plan, self, at + 1)

  proof parent_row_has_rails(plan, self, parent)
  home = @places[parent]
  parent_row = @views[home.view].rows[home.row]
  var passing = copy parent_row.rails.passing
  if tree.next_sibling(plan.nodes, plan.nodes[at]) is not none { passing.push(parent_row.inset) }
  prove passing == rails_passing(plan.nodes, plan.indents, at)

  is_distant = @views[home.view].rows.size - home.row > plan.near_rows
  back_link = if is_distant { some(home) } else { none }
  place = @add_row(home.view, at, plan.item_row(at, back_link, parent_row.inset, passing))
  @places.push(place)
  proof check_each_rule(plan, old self, self)
}

// The first reply of a group opens the view, and the others follow it there.
fn Placed.add_to_continuation(edit self, plan: Plan, at: Size, parent: Size) {
  proved require is_up_to(plan, self, at) and plan.nodes[at].parent == parent
  proved require is_moved(plan.indents, plan.is_hidden, at)
  claim has_placed(plan, self, at + 1)

  proof parent_row_has_rails(plan, self, parent)
  view = match plan.previous_in_group(at) {
    some(sibling) => @places[sibling].view
    none => @open_view(plan, at, parent)
  }

  place = @add_row(view, at, plan.item_row(at, back_link: @places[parent]))
  @places.push(place)
  proof check_each_rule(plan, old self, self)
}

// Adds an empty view for the group that starts at `first`, and its link. Returns the view's number.
fn Placed.open_view(edit self, plan: Plan, first: Size, parent: Size) -> Size {
  proved require is_up_to(plan, self, first) and plan.nodes[first].parent == parent

  group = plan.group_from(first)
  link = Continuation { view: @views.size, replies: group.replies, items: group.items }
  opened_from = @add_stand_in(first, parent, :continuation(link), group.has_later_sibling)
  @views.push(View { rows: [], opened_from })
  @row_nodes = proof_only(@row_nodes + [[]])
  link.view
}

// The first reply that a fold hides adds the fold row, and all else that it hides shares that row.
fn Placed.add_behind_fold_row(edit self, plan: Plan, at: Size, parent: Size) {
  proved require is_up_to(plan, self, at) and plan.nodes[at].parent == parent
  proved require plan.is_hidden[at]
  claim has_placed(plan, self, at + 1)

  place = if plan.is_hidden[parent] {
    @places[parent]
  } else if plan.previous_in_group(at) is some(sibling) {
    @places[sibling]
  } else {
    group = plan.group_from(at)
    folded = Folded { item: plan.nodes[parent].item, replies: group.replies, items: group.items }
    @add_stand_in(at, parent, :fold(folded), group.has_later_sibling)
  }

  @places.push(place)
  proof check_each_rule(plan, old self, self)
}

// A link or a fold row sits on its parent's rail, since there may be no room to indent it.
fn Placed.add_stand_in(
  edit self,
  first: Size,
  parent: Size,
  content: Content,
  has_outgoing: Bool,
) -> Place {
  proved require parent < @places.size and row_at(@views, @places[parent]) is not none
  proved require @row_nodes.size == @views.size

  home = @places[parent]
  parent_row = @views[home.view].rows[home.row]
  row = Row {
    content,
    inset: parent_row.inset,
    width: parent_row.width,
    rails: Rails { passing: parent_row.rails.passing, incoming: parent_row.inset, has_outgoing },
    back_link: none,
  }

  @add_row(home.view, first, row)
}

fn Placed.add_row(edit self, view: Size, node: Size, take row: Row) -> Place {
  proved require view < @views.size and @row_nodes.size == @views.size
  claim keeps_rows(old self, self)

  place = Place { view, row: @views[view].rows.size }
  @views[view].rows.push(row)
  @row_nodes = proof_only(@row_nodes.with_item_at(view, @row_nodes[view] + [node]))
  place
}

// A node's own row. By default, nothing ties it to a parent.
fn Plan.item_row(
  self,
  at: Size,
  back_link: Place? = none,
  incoming: Size? = none,
  take passing: List<Size> = [],
) -> Row {
  node = @nodes[at]
  inset = @indents[at].inset
  rails = Rails { passing, incoming, has_outgoing: node.end > at + 1 }
  Row { content: :item(node.item), inset, width: @screen - inset, rails, back_link }
}

fn Plan.fate_of(self, at: Size) -> Fate {
  if @is_hidden[at] { :hidden } else if @indents[at].restarts { :moves } else { :stays }
}

fn Plan.previous_in_group(self, at: Size) -> Size? {
  sibling = try @nodes[at].previous_sibling
  if @fate_of(sibling) == @fate_of(at) { sibling } else { none }
}

// Walks along the siblings that share the fate of `first`. It's inline for speed, since a thread
// may have a fold row for every other comment.
inline fn Plan.group_from(self, first: Size) -> Group {
  spec nodes = @nodes
  spec parent = tree.parent_of(@nodes, first)

  proved require can_place(self) and first < nodes.size and parent >= 0

  claim result.replies == siblings_before(nodes, first, first + result.items)
  claim result.has_later_sibling == (tree.parent_of(nodes, first + result.items) == parent)
  claim if is_moved(@indents, @is_hidden, first) {
    is_run(nodes, @indents, @is_hidden, first, first + result.items)
  }

  // A fold hides all of the replies after those that it keeps.
  claim if @is_hidden[first] {
    first + result.items == nodes[parent].end and not result.has_later_sibling
  }

  fate = @fate_of(first)
  var last = first, replies = 1
  while tree.next_sibling(@nodes, @nodes[last]) is some(next) and @fate_of(next) == fate {
    decreases nodes.size - last
    invariant first <= last < nodes.size and nodes[last].parent == nodes[first].parent
    invariant if fate == :moves {
      are_in_run(nodes, @indents, @is_hidden, first, nodes[last].end)
    }

    invariant replies == siblings_before(nodes, first, last + 1)

    proof no_siblings_between(nodes, first, last + 1, next)
    last = next
    replies += 1
  }

  has_later_sibling = tree.next_sibling(@nodes, @nodes[last]) is not none
  Group { replies, items: @nodes[last].end - first, has_later_sibling }
}
