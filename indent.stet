// Decides how far each node is indented, and which branches move to a view of their own.

import ./tree { Node }

// How far the replies at a fork are indented. They get the `wide` step where there's room, and
// never less than the `narrow` one. The defaults suit columns of text.
pub data Steps { wide: Size = 3, narrow: Size = 1 } where 1 <= narrow <= wide

// A node that `is_moved` starts again at the left edge, in another view than its parent.
pub data Indent { inset: Size, is_moved: Bool }

// The room that a node is promised. Even one that asks for none needs a place for its marker.
fn least_room(node: Node, screen: Size) -> Size { min(max(node.min_width, 1), screen) }

// Indents by the narrowest steps, so a node that doesn't fit here wouldn't fit by any others.
fn tightest_indents(nodes: [Node], screen: Size, narrow: Size) -> List<Indent> {
  var indents = List<Indent>()
  for node in nodes {
    var indent = Indent { inset: 0, is_moved: false }
    if node.parent is some(parent) {
      inset = indents[parent].inset + if nodes[parent].is_fork { narrow } else { 0 }
      if inset + least_room(node, screen) <= screen {
        indent.inset = inset
      } else {
        indent.is_moved = true
      }
    }

    indents.push(indent)
  }

  indents
}

// For each node, how much further right its replies could start before some row of their branches
// lost its least room. Branches that have moved away don't count.
fn slack_of_replies(nodes: [Node], tightest: [Indent], screen: Size) -> List<Size> {
  var slack = List<Size>.filled(nodes.size, screen)
  for at, node in reverse nodes {
    if node.parent is some(parent) and not tightest[at].is_moved {
      own_slack = screen - tightest[at].inset - least_room(node, screen)
      slack[parent] = min(slack[parent], min(slack[at], own_slack))
    }
  }

  slack
}

// Starts from the tightest indents, and spends what slack they leave on wider steps. The forks
// nearest the top get it first, so it's the deep ones that stay narrow.
pub fn indent(nodes: [Node], screen: Size, steps: Steps) -> List<Indent> {
  tightest = tightest_indents(nodes, screen, steps.narrow)
  slack = slack_of_replies(nodes, tightest, screen)
  var indents = List<Indent>()
  for at, node in nodes {
    var widened = tightest[at]
    if node.parent is some(parent) and not widened.is_moved {
      spent = indents[parent].inset - tightest[parent].inset
      wanted = if nodes[parent].is_fork { steps.wide - steps.narrow } else { 0 }
      widened.inset += min(spent + wanted, slack[parent])
    }

    indents.push(widened)
  }

  indents
}
