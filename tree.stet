// Checks the caller's items, and puts them in the order that they're read in.

// One comment of a discussion. `parent` is the position of the item that it answers, in the same
// list, or none at the top level. `min_width` is the least room that it needs, with its marker.
pub data Item { parent: Size?, min_width: Size }

// Why some items don't make a tree. Each case holds the position of an item that's at fault.
pub type NotATree = missing_parent(Size) | circular(Size) | duplicate_id(Size)

NotATree is Shown {
  fn text(self) -> Text {
    match self {
      :missing_parent(item) => "the parent of item {item} isn't in the list"
      :circular(item) => "the ancestors of item {item} go round in a circle"
      :duplicate_id(item) => "item {item} has the same id as an earlier one"
    }
  }
}

// An item in reading order. `parent`, `previous_sibling` and `end` are positions in that order. The
// node's branch runs from itself up to `end`, which is where its next sibling is if it has one.
pub data Node {
  item: Size,
  min_width: Size,
  parent: Size?,
  previous_sibling: Size?,
  end: Size,
  is_fork: Bool,
}

// `positions` says where each item is in `nodes`.
pub data Tree { nodes: List<Node>, positions: List<Size> }

// Each item's replies, as a linked list in the caller's order. The number of items stands both for
// the end of a list and for the top level, whose list starts at the last entry of `first`.
data Replies { first: List<Size>, next: List<Size> }

fn link_replies(items: [Item]) -> Replies fails NotATree {
  if items.find_where(item => item.parent is some(parent) and parent >= items.size) is some(item) {
    fail :missing_parent(item)
  }

  var first = List<Size>.filled(items.size + 1, items.size)
  var next = List<Size>.filled(items.size, items.size)
  for item in reverse 0..items.size {
    owner = items[item].parent else items.size
    next[item] = first[owner]
    first[owner] = item
  }

  Replies { first, next }
}

// Orders the items so that each is followed by its whole branch. It doesn't recurse, so a thread
// can be any depth.
pub fn Tree.new(items: [Item]) -> Tree fails NotATree {
  replies = link_replies(items)
  var waiting = copy replies.first
  var nodes = List<Node>(), positions = List<Size>.filled(items.size, items.size)
  var open: Size? = none              // The node whose replies are being listed.
  var previous_sibling: Size? = none  // The latest of those replies.
  loop {
    owner = if open is some(at) { nodes[at].item } else { items.size }
    item = waiting[owner]
    if item < items.size {
      waiting[owner] = replies.next[item]
      first_reply = replies.first[item]
      is_fork = first_reply < items.size and replies.next[first_reply] < items.size
      at = nodes.size
      positions[item] = at
      nodes.push(Node {
        item,
        min_width: items[item].min_width,
        parent: open,
        previous_sibling,
        end: at + 1,
        is_fork,
      })

      open = at
      previous_sibling = none
    } else {
      at = open else break
      nodes[at].end = nodes.size
      open = nodes[at].parent
      previous_sibling = at
    }
  }

  if positions.find(items.size) is some(unreached) { fail :circular(unreached) }
  Tree { nodes, positions }
}

pub fn next_sibling(nodes: [Node], node: Node) -> Size? {
  if node.end < nodes.size and nodes[node.end].parent == node.parent { node.end } else { none }
}
