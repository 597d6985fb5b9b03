// Turns a tree's nodes into views of rows, once their indents are known, and which are hidden.

part of deepthreads

// A layout whose `places` are in the order of the nodes, and not yet of the items. For the proofs,
// `row_nodes` has a node for each row: the one that it shows, or the first that it stands in for.
data Placed { views: List<View>, places: List<Place>, row_nodes: ProofOnly<List<List<Size>>> }

fn place_nodes(
  nodes: [Node],
  indents: [Indent],
  is_hidden: [Bool],
  screen: Size,
  near_rows: Size,
) -> Placed {
  proved require can_place(nodes, indents, is_hidden, screen)
  claim draft_of(nodes, indents, is_hidden, result).is_complete()
  claim draft_of(nodes, indents, is_hidden, result).nodes_link_back(near_rows)
  claim draft_of(nodes, indents, is_hidden, result).rows_have_rails()
  claim draft_of(nodes, indents, is_hidden, result).views_start_in_order()
  claim rows_end_at_edge(result.views, screen)

  var views: List<View> = [View { rows: [], opened_from: none }]
  var places = List<Place>()
  spec var row_nodes: List<List<Size>> = [[]]
  for at, node in nodes {
    spec draft = Draft { nodes, indents, is_hidden, views, places, row_nodes }

    invariant places.size == at and rows_end_at_edge(views, screen)
    invariant draft.nodes_have_rows(), draft.nodes_are_joined(), draft.nodes_link_back(near_rows)
    invariant draft.rows_are_in_order(), draft.rows_have_nodes(), draft.nodes_start_rows()
    invariant draft.views_start_with_runs(), draft.links_describe_runs()
    invariant draft.fold_rows_describe_rest()
    invariant draft.rows_have_rails()
    invariant draft.views_start_in_order()  // A view is added when its first node comes up.

    if is_hidden[at] and node.parent is some(parent) {
      home = places[parent]
      if is_hidden[parent] {
        places.push(home)
      } else if node.previous_sibling is some(sibling) and is_hidden[sibling] {
        places.push(places[sibling])
      } else {
        row = fold_row(nodes, at, parent, views[home.view].rows[home.row])
        places.push(add_row(edit views, home.view, row))
        spec row_nodes = row_nodes.with_item_at(home.view, row_nodes[home.view] + [at])
      }

      continue
    }

    var view: Size = 0
    if node.parent is some(parent) {
      if not indents[at].restarts {
        view = places[parent].view
      } else if node.previous_sibling is some(sibling) and indents[sibling].restarts {
        view = places[sibling].view
      } else {
        view = views.size
        home = places[parent]
        link = link_row(nodes, indents, is_hidden, at, views[home.view].rows[home.row], view)
        opened_from = add_row(edit views, home.view, link)
        views.push(View { rows: [], opened_from })
        spec row_nodes = row_nodes.with_item_at(home.view, row_nodes[home.view] + [at]) + [[]]
      }
    }

    var rails = Rails { passing: [], incoming: none, has_outgoing: node.end > at + 1 }
    if node.parent is some(parent) and not indents[at].restarts {
      parent_row = views[view].rows[places[parent].row]
      rails.incoming = parent_row.inset
      rails.passing.extend(parent_row.rails.passing)
      if tree.next_sibling(nodes, node) is not none { rails.passing.push(parent_row.inset) }
    }

    var back_link: Place? = none
    if node.parent is some(parent) {
      here = Place { view, row: views[view].rows.size }
      if is_distant(places[parent], here, near_rows) { back_link = places[parent] }
    }

    inset = indents[at].inset
    row = Row { content: :item(node.item), inset, width: screen - inset, rails, back_link }
    places.push(add_row(edit views, view, row))
    spec row_nodes = row_nodes.with_item_at(view, row_nodes[view] + [at])
  }

  Placed { views, places, row_nodes: proof_only(row_nodes) }
}

fn is_distant(parent: Place, reply: Place, near_rows: Size) -> Bool {
  parent.view != reply.view or reply.row - parent.row > near_rows
}

fn add_row(edit views: List<View>, view: Size, take row: Row) -> Place {
  place = Place { view, row: views[view].rows.size }
  views[view].rows.push(row)
  place
}

// The row that stands in for the node `first`, and for the kept siblings that move along with it.
fn link_row(
  nodes: [Node],
  indents: [Indent],
  is_hidden: [Bool],
  first: Size,
  parent_row: Row,
  view: Size,
) -> Row {
  proved require first < nodes.size and indents.size == nodes.size and is_hidden.size == nodes.size
  proved require tree.is_in_reading_order(nodes) and tree.has_exact_branches(nodes)
  proved require nodes[first].parent is not none and is_moved(indents, is_hidden, first)
  claim describes_run(nodes, indents, is_hidden, first, result)
  claim result == row_on_rail(
    result.content,
    parent_row,
    tree.parent_of(nodes, first + items_in(result)) == tree.parent_of(nodes, first),
  )

  var last = first, replies = 1
  while tree.next_sibling(nodes, nodes[last]) is some(next)
      and indents[next].restarts
      and not is_hidden[next] {
    decreases nodes.size - last
    invariant first <= last < nodes.size
      and nodes[last].parent == nodes[first].parent
      and is_moved(indents, is_hidden, last)
    invariant are_in_run(nodes, indents, is_hidden, first, nodes[last].end)
    invariant replies == siblings_before(nodes, first, last + 1)

    proof no_siblings_between(nodes, first, last + 1, next)
    last = next
    replies += 1
  }

  proof no_siblings_between(nodes, first, last + 1, nodes[last].end)
  link = Continuation { view, replies, items: nodes[last].end - first }
  row_on_rail(:continuation(link), parent_row, tree.next_sibling(nodes, nodes[last]) is not none)
}

// The row that stands in for the node `first`, and for all that follows it in its parent's branch.
fn fold_row(nodes: [Node], first: Size, parent: Size, parent_row: Row) -> Row {
  proved require first < nodes.size and nodes[first].parent == parent
  proved require tree.is_in_reading_order(nodes) and tree.has_exact_branches(nodes)
  claim describes_rest(nodes, first, result)
  claim result == row_on_rail(result.content, parent_row, false)

  var last = first, replies = 1
  while tree.next_sibling(nodes, nodes[last]) is some(next) {
    decreases nodes.size - last
    invariant first <= last < nodes.size and nodes[last].parent == parent
    invariant replies == siblings_before(nodes, first, last + 1)

    proof no_siblings_between(nodes, first, last + 1, next)
    last = next
    replies += 1
  }

  prove nodes[last].end == nodes[parent].end
  proof no_siblings_between(nodes, first, last + 1, nodes[last].end)
  folded = Folded { item: nodes[parent].item, replies, items: nodes[parent].end - first }
  row_on_rail(:fold(folded), parent_row, false)
}

// A row that stands in for replies sits on their parent's rail, since there may be no room to
// indent it.
fn row_on_rail(content: Content, parent_row: Row, has_outgoing: Bool) -> Row {
  Row {
    content,
    inset: parent_row.inset,
    width: parent_row.width,
    rails: Rails { passing: parent_row.rails.passing, incoming: parent_row.inset, has_outgoing },
    back_link: none,
  }
}
