// Decides how far each node is indented, and which branches move to a view of their own.

part proofs/indent

import ./tree { Node }

// How far the replies at a fork are indented. They get the `wide` step where there's room, and
// never less than the `narrow` one. The defaults suit columns of text.
pub data Steps { wide: Size = 3, narrow: Size = 1 } where 1 <= narrow <= wide

// A node that `restarts` has no room in its parent's view, so it starts again at the left edge. It
// moves to another view unless a fold hides it, which isn't known here.
pub data Indent { inset: Size, restarts: Bool }

// The room that a node is promised. Even one that asks for none needs a place for its marker.
fn least_room(node: Node, screen: Size) -> Size { min(max(node.min_width, 1), screen) }

// Indents by the narrowest steps, so a node that doesn't fit here wouldn't fit by any others.
fn tightest_indents(nodes: [Node], screen: Size, narrow: Size) -> List<Indent> {
  proved require parents_come_first(nodes)
  claim result.size == nodes.size and are_tightest(nodes, result, screen, narrow)
  claim move_only_for_room(nodes, result, screen, narrow)

  var indents = List<Indent>()
  for node in nodes {
    invariant every at, each in indents { each.inset == least_inset(nodes, at, screen, narrow) }

    var indent = Indent { inset: 0, restarts: false }
    if node.parent is some(parent) {
      inset = indents[parent].inset + if nodes[parent].is_fork { narrow } else { 0 }
      if inset + least_room(node, screen) <= screen {
        indent.inset = inset
      } else {
        indent.restarts = true
      }
    }

    indents.push(indent)
  }

  indents
}

// For each node, how much further right its replies could start before some row of their branches
// lost its least room. Branches that have moved away don't count.
fn slack_of_replies(nodes: [Node], tightest: [Indent], screen: Size) -> List<Size> {
  proved require parents_come_first(nodes) and tightest.size == nodes.size
  proved require every at, node in nodes { has_room(node, tightest[at].inset, screen) }
  claim result.size == nodes.size and is_slack(nodes, tightest, screen, result, 0)
  claim is_all_the_slack(nodes, tightest, screen, result)

  var slack = List<Size>.filled(nodes.size, screen)
  for at, node in reverse nodes {
    if node.parent is some(parent) and not tightest[at].restarts {
      own_slack = screen - tightest[at].inset - least_room(node, screen)
      slack[parent] = min(slack[parent], min(slack[at], own_slack))
    }
  }

  slack
}

// Starts from the tightest indents, and spends what slack they leave on wider steps. The forks
// nearest the top get it first, so it's the deep ones that stay narrow.
pub fn indent(nodes: [Node], screen: Size, steps: Steps) -> List<Indent> {
  proved require parents_come_first(nodes)
  claim result.size == nodes.size and follow_the_rules(nodes, result, screen, steps)
  claim move_only_for_room(nodes, result, screen, steps.narrow)
  claim are_widest(nodes, result, screen, steps)
  claim are_lined_up(nodes, result)

  tightest = tightest_indents(nodes, screen, steps.narrow)
  slack = slack_of_replies(nodes, tightest, screen)
  var indents = List<Indent>()
  for at, node in nodes {
    invariant every done, each in indents { 0 <= each.inset - tightest[done].inset <= slack[done] }
    invariant every done, each in indents {
      if nodes[done].parent is some(parent) and nodes[parent].is_fork and not each.restarts {
        each.inset == min(indents[parent].inset + steps.wide, tightest[done].inset + slack[parent])
      }
    }

    var widened = tightest[at]
    if node.parent is some(parent) and not widened.restarts {
      spent = indents[parent].inset - tightest[parent].inset
      wanted = if nodes[parent].is_fork { steps.wide - steps.narrow } else { 0 }
      widened.inset += min(spent + wanted, slack[parent])
    }

    indents.push(widened)
  }

  proof spent_slack_is_widest(nodes, tightest, slack, indents, screen, steps)
  indents
}

// The claims above are written in terms of these definitions, which are never compiled.

pub spec fn follow_the_rules(nodes: [Node], indents: [Indent], screen: Int, steps: Steps) -> Bool {
  indents.size <= nodes.size and every at, each in indents {
    has_room(nodes[at], each.inset, screen) and match nodes[at].parent {
      none => each.inset == 0 and not each.restarts
      some(parent) => parent < at
        and if each.restarts {
          each.inset == 0
        } else if nodes[parent].is_fork {
          steps.narrow <= each.inset - indents[parent].inset <= steps.wide
        } else {
          each.inset == indents[parent].inset
        }
    }
  }
}

// A reply moves exactly when it would have no room, even if every step on the way were narrow.
pub spec fn move_only_for_room(nodes: [Node], indents: [Indent], screen: Int, narrow: Int) -> Bool {
  indents.size <= nodes.size and every at, each in indents {
    if nodes[at].parent is some(parent) {
      parent < at
        and each.restarts == not has_room(
          nodes[at],
          least_inset(nodes, parent, screen, narrow)
            + if nodes[parent].is_fork { narrow } else { 0 },
          screen,
        )
    }
  }
}

// Where a node starts if every step is narrow. One that has no room there starts again at the edge.
pub spec fn least_inset(nodes: [Node], at: Int, screen: Int, narrow: Int) -> Int {
  decreases max(at, 0)

  if 0 <= at < nodes.size and nodes[at].parent is some(parent) and parent < at {
    inset = least_inset(nodes, parent, screen, narrow)
      + if nodes[parent].is_fork { narrow } else { 0 }
    if has_room(nodes[at], inset, screen) { inset } else { 0 }
  } else {
    0
  }
}

// Siblings share an inset, if both have moved or neither has.
pub spec fn are_lined_up(nodes: [Node], indents: [Indent]) -> Bool {
  indents.size <= nodes.size and every a, one in indents {
    every b, other in indents {
      if nodes[a].parent == nodes[b].parent and one.restarts == other.restarts {
        one.inset == other.inset
      }
    }
  }
}

// A fork's step is the wide one, or else its replies wouldn't fit any further right.
pub spec fn are_widest(nodes: [Node], indents: [Indent], screen: Int, steps: Steps) -> Bool {
  indents.size == nodes.size and every at, each in indents {
    if nodes[at].parent is some(parent)
        and parent < at
        and nodes[parent].is_fork
        and not each.restarts {
      each.inset == indents[parent].inset + steps.wide
        or not replies_have_room(nodes, indents, screen, steps.narrow, parent, each.inset + 1)
    }
  }
}

// Whether the replies that haven't moved could start at `inset`, with narrow steps below them.
pub spec fn replies_have_room(
  nodes: [Node],
  indents: [Indent],
  screen: Int,
  narrow: Int,
  parent: Int,
  inset: Int,
) -> Bool {
  decreases max(nodes.size - parent, 0)

  every at, node in nodes {
    if stays_with(nodes, indents, at, parent) {
      has_room(node, inset, screen)
        and replies_have_room(
          nodes,
          indents,
          screen,
          narrow,
          at,
          inset + if node.is_fork { narrow } else { 0 },
        )
    }
  }
}

pub spec fn stays_with(nodes: [Node], indents: [Indent], at: Int, parent: Int) -> Bool {
  0 <= parent < at < indents.size
    and tree.parent_of(nodes, at) == parent
    and not indents[at].restarts
}

spec fn has_room(node: Node, inset: Int, screen: Int) -> Bool {
  inset == 0 or (inset < screen and inset + node.min_width <= screen)
}

spec fn parents_come_first(nodes: [Node]) -> Bool {
  every at, node in nodes {
    if node.parent is some(parent) { parent < at }
  }
}

spec fn are_tightest(nodes: [Node], indents: [Indent], screen: Int, narrow: Int) -> Bool {
  indents.size <= nodes.size and every at, each in indents {
    has_room(nodes[at], each.inset, screen) and match nodes[at].parent {
      none => each.inset == 0 and not each.restarts
      some(parent) => parent < at
        and each.inset
          == if each.restarts {
            0
          } else {
            indents[parent].inset + if nodes[parent].is_fork { narrow } else { 0 }
          }
    }
  }
}

// Whether each node from `start` on could be shifted by its parent's slack.
spec fn is_slack(
  nodes: [Node],
  tightest: [Indent],
  screen: Int,
  slack: [Size],
  start: Int,
) -> Bool {
  tightest.size == nodes.size and slack.size == nodes.size and every at, node in nodes {
    if at >= start and node.parent is some(parent) and parent < at and not tightest[at].restarts {
      slack[parent] <= slack[at] and has_room(node, tightest[at].inset + slack[parent], screen)
    }
  }
}
