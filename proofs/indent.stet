// Why each step is the widest that leaves room below it.

part of indent

// Whether all that's below `parent` in its view could start `shift` further right.
spec fn can_shift(nodes: [Node], tightest: [Indent], screen: Int, parent: Int, shift: Int) -> Bool {
  decreases max(nodes.size - parent, 0)

  every at, node in nodes {
    if stays_with(nodes, tightest, at, parent) {
      has_room(node, tightest[at].inset + shift, screen)
        and can_shift(nodes, tightest, screen, at, shift)
    }
  }
}

spec fn is_all_the_slack(nodes: [Node], tightest: [Indent], screen: Int, slack: [Size]) -> Bool {
  every at, each in slack {
    each == screen or not can_shift(nodes, tightest, screen, at, each + 1)
  }
}

spec fn spend_all_slack(
  nodes: [Node],
  tightest: [Indent],
  slack: [Size],
  indents: [Indent],
  wide: Int,
) -> Bool {
  indents.size <= nodes.size
    and tightest.size == nodes.size
    and slack.size == nodes.size
    and every at, each in indents {
      each.restarts == tightest[at].restarts
        and if nodes[at].parent is some(parent)
            and parent < at
            and nodes[parent].is_fork
            and not each.restarts {
              each.inset == indents[parent].inset + wide
                or each.inset == tightest[at].inset + slack[parent]
            }
    }
}

proof fn room_allows_shift(
  nodes: [Node],
  tightest: [Indent],
  indents: [Indent],
  screen: Int,
  narrow: Int,
  parent: Int,
  shift: Int,
) {
  require tightest.size == nodes.size and indents.size == nodes.size and 0 <= parent < nodes.size
  require are_tightest(nodes, tightest, screen, narrow)
  require every at, each in indents { each.restarts == tightest[at].restarts }

  spec inset = tightest[parent].inset + shift + if nodes[parent].is_fork { narrow } else { 0 }
  claim if replies_have_room(nodes, indents, screen, narrow, parent, inset) {
    can_shift(nodes, tightest, screen, parent, shift)
  }

  decreases nodes.size - parent

  if replies_have_room(nodes, indents, screen, narrow, parent, inset) {
    prove every at in 0..nodes.size {
      if stays_with(nodes, tightest, at, parent) { can_shift(nodes, tightest, screen, at, shift) }
    } by {
      room_allows_shift(nodes, tightest, indents, screen, narrow, at, shift)
    }
  }
}

proof fn spent_slack_is_widest(
  nodes: [Node],
  tightest: [Indent],
  slack: [Size],
  indents: [Indent],
  screen: Int,
  steps: Steps,
) {
  require indents.size == nodes.size and are_tightest(nodes, tightest, screen, steps.narrow)
  require is_slack(nodes, tightest, screen, slack, 0)
    and is_all_the_slack(nodes, tightest, screen, slack)
  require spend_all_slack(nodes, tightest, slack, indents, steps.wide) and screen >= 0
  claim are_widest(nodes, indents, screen, steps)

  prove every at, each in indents {
    if nodes[at].parent is some(parent)
        and nodes[parent].is_fork
        and not each.restarts
        and each.inset != indents[parent].inset + steps.wide {
      not replies_have_room(nodes, indents, screen, steps.narrow, parent, each.inset + 1)
    }
  } by {
    spec parent = tree.parent_of(nodes, at)
    room_allows_shift(nodes, tightest, indents, screen, steps.narrow, parent, slack[parent] + 1)
  }
}
